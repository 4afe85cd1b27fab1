# Reviews

## 2027-01-07, of 60e59d8

### Bug: putting a copy back while a load runs loses a later load's sales, with no warning
README.md's way back from a wrong dated row is to put a copy of the folder in its place, and run the
later loads again. Here one load is still running when that's done (in bash):

    for s in s1 s2 s3; do
      printf "sale,date,customer,product,quantity,amount\n$s,2027-01-04,c1,tea,1,1.00\n" > $s.csv
    done
    printf 'customer,name,city,country\nc1,Ann,Wrong,UK\n' > wrong.csv
    ./latefacts --warehouse dw load s1.csv
    cp -r dw copy
    ./latefacts --warehouse dw load --as-of 2027-01-04 --customers wrong.csv

    ./latefacts --warehouse dw load <(sleep 2; cat s2.csv) &   # a slow load
    sleep 1; rm -r dw; cp -r copy dw                           # the way back
    ./latefacts --warehouse dw load s3.csv                     # "sales: 1 new", and exits with 0
    wait                                                       # so does the slow load
    ./latefacts --warehouse dw show sales
    ./latefacts --warehouse dw show customers

- **The right answer:** s3 is in the warehouse, since its load succeeded after the copy was in place
  (NOTES.md, rule 5). The city "Wrong" is gone. The slow load either adds s2 to the warehouse that's
  there now, or fails and says why.
- **What it did:** the sales are s1 and s2, so s3 is lost, and c1's city is "Wrong" again. Every command
  exited with 0, and none printed a warning. The load of s3 didn't wait for the slow one.
- The same happens with `mv dw old; mv copy dw`, and with ten million sales in plain files as the slow
  load. If only warehouse.bin is copied back, s3 is kept, but "Wrong" still returns.

### Known gaps, for the owner to decide
README.md or NOTES.md names each of these. I tried them, and each could hurt a user.
- **A file that's cut off in its last cell loads for good.** An amount of 12.50 cut to `1` loaded as
  1.00, and a dated row's `UK` cut to `U` loaded too. The whole file was then refused, each time.
- **An old undated feed brings old attributes back.** Leeds, York and then the first file again gave
  three versions, with Leeds current. An undated member's sales all go to its last version.
- **A stub for a complete member is ignored,** though the ticket makes every member that a stub lists a
  placeholder. This is the open question in NOTES.md.
- **A blank version that was saved before stubs keeps its sales.** After the real row came, dated, the
  earlier sale stayed under a blank city.
- **"Unknown" is a real value.** Piping `show customers` into `load --customers /dev/stdin` made every
  placeholder complete, so none of them counts as waiting again.
- **"kır" and "kir" are one key.** Their sales go to one customer. In an older warehouse that has both,
  "kır" can't be named any more, and a file with one of its old sales is refused.
- **An accent's two encodings are two keys.** é as one character and as two gave two placeholders that
  look alike.
- **Damage to a first-release warehouse may go unnoticed.** 461 of 2,128 one-bit changes to a small one
  were read without complaint.

### What else was tried, and found nothing
- 4,794 random loads against a model written for this review, with stubs, dated and undated feeds and
  643 refusals, comparing the summary, all five tables and the totals.
- The edges of amounts, quantities and dates. Byte-order marks, CRs, quotes, blank lines, a repeated
  header, Unicode's spaces, the same file twice, and wrong or repeated options.
- Links, pipes that stall for 70 s, a load that's paused for 65 s, and a full or closed output.
- 400 loads with one bad or missing file among good ones, with STET_CORES from 1 to 6. 40 loads at
  once, and 200 with a timed kill. A warehouse cut at each byte, and with each byte changed.
- Warehouses written by four earlier builds.
- Ten million sales (4.6 s), 20,000 more partitions (4.4 s), and ten million stubs (7 s).

### What's called proved
Two slips that I planted in a scratch copy passed every proof. In one, the worker also hands each stub
to the owner as a blank real row, which makes its member complete (a test catches that). In the other,
the reader leaves out the name column, so `C7,Ann,,` would be a stub. So the rules for stubs and
members are proved of the reader and of the owner, but not of a whole load.
