# Reviews

## 2027-01-07, of 60e59d8

### Bug: putting a copy back while a load runs loses a later load's sales, with no warning
README.md's way back from a wrong dated row is to put a copy of the folder in its place, and run the
later loads again. Here one load is still running when that's done (in bash):

    for s in s1 s2 s3; do
      printf "sale,date,customer,product,quantity,amount\n$s,2027-01-04,c1,tea,1,1.00\n" > $s.csv
    done
    printf 'customer,name,city,country\nc1,Ann,Wrong,UK\n' > wrong.csv
    ./latefacts --warehouse dw load s1.csv
    cp -r dw copy
    ./latefacts --warehouse dw load --as-of 2027-01-04 --customers wrong.csv

    ./latefacts --warehouse dw load <(sleep 2; cat s2.csv) &   # a slow load
    sleep 1; rm -r dw; cp -r copy dw                           # the way back
    ./latefacts --warehouse dw load s3.csv                     # "sales: 1 new", and exits with 0
    wait                                                       # so does the slow load
    ./latefacts --warehouse dw show sales
    ./latefacts --warehouse dw show customers

- **The right answer:** s3 is in the warehouse, since its load succeeded after the copy was in place
  (NOTES.md, rule 5). The city "Wrong" is gone. The slow load either adds s2 to the warehouse that's
  there now, or fails and says why.
- **What it did:** the sales are s1 and s2, so s3 is lost, and c1's city is "Wrong" again. Every command
  exited with 0, and none printed a warning. The load of s3 didn't wait for the slow one.
- The same happens with `mv dw old; mv copy dw`, and with ten million sales in plain files as the slow
  load. If only warehouse.bin is copied back, s3 is kept, but "Wrong" still returns.

### Known gaps, for the owner to decide
README.md or NOTES.md names each of these. I tried them, and each could hurt a user.
- **A file that's cut off in its last cell loads for good.** An amount of 12.50 cut to `1` loaded as
  1.00, and a dated row's `UK` cut to `U` loaded too. The whole file was then refused, each time.
- **An old undated feed brings old attributes back.** Leeds, York and then the first file again gave
  three versions, with Leeds current. An undated member's sales all go to its last version.
- **A stub for a complete member is ignored,** though the ticket makes every member that a stub lists a
  placeholder. This is the open question in NOTES.md.
- **A blank version that was saved before stubs keeps its sales.** After the real row came, dated, the
  earlier sale stayed under a blank city.
- **"Unknown" is a real value.** Piping `show customers` into `load --customers /dev/stdin` made every
  placeholder complete, so none of them counts as waiting again.
- **"kır" and "kir" are one key.** Their sales go to one customer. In an older warehouse that has both,
  "kır" can't be named any more, and a file with one of its old sales is refused.
- **An accent's two encodings are two keys.** é as one character and as two gave two placeholders that
  look alike.
- **Damage to a first-release warehouse may go unnoticed.** 461 of 2,128 one-bit changes to a small one
  were read without complaint.

### What else was tried, and found nothing
- 4,794 random loads against a model written for this review, with stubs, dated and undated feeds and
  643 refusals, comparing the summary, all five tables and the totals.
- The edges of amounts, quantities and dates. Byte-order marks, CRs, quotes, blank lines, a repeated
  header, Unicode's spaces, the same file twice, and wrong or repeated options.
- Links, pipes that stall for 70 s, a load that's paused for 65 s, and a full or closed output.
- 400 loads with one bad or missing file among good ones, with STET_CORES from 1 to 6. 40 loads at
  once, and 200 with a timed kill. A warehouse cut at each byte, and with each byte changed.
- Warehouses written by four earlier builds.
- Ten million sales (4.6 s), 20,000 more partitions (4.4 s), and ten million stubs (7 s).

### What's called proved
Two slips that I planted in a scratch copy passed every proof. In one, the worker also hands each stub
to the owner as a blank real row, which makes its member complete (a test catches that). In the other,
the reader leaves out the name column, so `C7,Ann,,` would be a stub. So the rules for stubs and
members are proved of the reader and of the owner, but not of a whole load.

## 2027-01-07, of eff3065
The code hasn't changed since the review above, and its bug still happens.

### Bug: switching a link during a load overwrites another warehouse, with no warning
There are two warehouses, and a link names the one that's in use, as for a new year. The link is
switched while a load runs (in bash):

    for s in s1 s2 s3; do
      printf "sale,date,customer,product,quantity,amount\n$s,2027-01-04,c$s,tea,1,1.00\n" > $s.csv
    done
    ./latefacts --warehouse a load s1.csv
    ./latefacts --warehouse b load s3.csv
    ln -s a current

    ./latefacts --warehouse current load <(sleep 2; cat s2.csv) &   # a slow load
    sleep 1; ln -sfn b current
    wait                                                            # "sales: 1 new", and exits with 0
    ./latefacts --warehouse a show sales
    ./latefacts --warehouse b show sales

- **The right answer:** b still has s3, and its surrogate 1 still names cs3 (NOTES.md, rules 2 and 5).
  The slow load adds s2 to one of the warehouses, or fails and says why.
- **What it did:** b has s1 and s2, and nothing that it had before. Its surrogate 1 now names cs1. a has
  only s1. Every command exited with 0, and none printed a warning.
- The same happens with five million sales in a plain file as the slow load.
- It's akin to the bug above, but needs no second load, and neither folder is moved or replaced.
  README.md warns only of losing sales that were loaded meanwhile, and here a whole warehouse is lost.

### Small bug: `load` refuses a folder whose path ends in `/.`
After `./latefacts --warehouse dw load s1.csv`, run `./latefacts --warehouse dw/. load s2.csv`. A script
gets such a path from `"$PWD/$dir"` when `dir` is `.`.

- **The right answer:** s2 is loaded. `show` and `totals` read `dw/.`, and `load` takes `.` and `dw/./`.
- **What it did:** it exited with 2, and printed "(an invalid path, such as one with a name that's empty,
  . or .., or contains a slash): the path or the operation is invalid". Nothing was lost.

### More gaps, for the owner to decide
The written rules allow each of these. I tried them, and each could hurt a user.
- **Two stray quotes in an ignored column swallow sales.** With a ditto mark, `"`, as the note of both
  s2 and s3, the file is valid CSV in which s3 is part of s2's note. s3 wasn't loaded, and nothing warned.
- **Two shops that number their own sales can lose one.** Two partitions that each had
  `1001,2027-01-04,walk-in,tea,1,3.50` gave an empty warehouse "1 new, 1 already loaded".
- **A sale that's sent again with its id in other capitals counts twice,** as s1 and S1 did.
- **Joining two feeds with `cat` adds a member for good.** The second header became a complete customer
  called "customer", in the city "city".
- **A load can report a failure and yet be saved.** When the last sync of the folder failed, it exited
  with 2 and said only "the system reported an error". Running it again counted nothing twice.
- **The release before stubs still loads into today's warehouse.** Given a stub's feed again, it made
  the waiting member complete.

### What else was tried, and found nothing
- Every Unicode character in a key, in upper, lower and title case, and beside combining marks (4.5
  million spellings), loaded twice. Every space, control and format character as a stub's cell.
- 400 random feeds with quotes, line breaks, NULs and shuffled columns, against Python's CSV reader,
  with a bad row's line number and the order of the totals. 74,686 amounts against Python's decimals.
- 714 loads with one file call made to fail, and 400 with a timed signal, of seven kinds. Each was saved
  whole or not at all. Limits on file size and open files, and a partition renamed over while it's read.
- A 4.6 GB partition (6 s) and a 4.6 GB warehouse (9 s to add a sale). 5,000 partitions against two
  million customers (2.6 s), 16,000 extra columns, and a million long keys that are nearly alike.
- About 45 odd names for folders and files, a copy made of hard links, and a warehouse.bin that's a link
  out of its folder, which is refused.
- Four earlier builds, each loading beside this one. The three from before dates refuse a warehouse that
  this one saved, and leave it alone.

README.md's "What's proved" wasn't checked again, as the issue asked.
