# latefacts

Loads sales into a small warehouse, from CSV partitions that are read in parallel. A sale often names
a customer or a product that hasn't arrived yet. That key gets a *placeholder* member, with a
surrogate key and "Unknown" attributes, so the sale loads at once. When the real member arrives, it
fills the placeholder in place and keeps the surrogate. Feeds can be dated, so that sales are totaled as
things stood when they were made.

## Running it

    stet build && cp tmp/main tmp/latefacts && cd tmp

Two partitions name the same customer, who isn't known yet:

    $ printf 'sale,date,customer,product,quantity,amount\nn1,2027-01-04,C1,tea,2,7.00\n' > north.csv
    $ printf 'sale,date,customer,product,quantity,amount\ns1,2027-01-05, c1 ,TEA,1,3.50\n' > south.csv
    $ ./latefacts --warehouse dw load north.csv south.csv
    sales: 2 new, 0 already loaded
    customers: 1 new, 0 filled, 0 changed, 1 placeholder left
    products: 1 new, 0 filled, 0 changed, 1 placeholder left
    $ ./latefacts --warehouse dw show customers
    surrogate,customer,version,status,name,city,country
    1,c1,1,placeholder,Unknown,Unknown,Unknown

Then she arrives:

    $ printf 'customer,name,city,country\nC1,Ann Lee,Leeds,UK\n' > customers.csv
    $ ./latefacts --warehouse dw load --customers customers.csv
    sales: 0 new, 0 already loaded
    customers: 0 new, 1 filled, 0 changed, 0 placeholders left
    products: 0 new, 0 filled, 0 changed, 1 placeholder left
    $ ./latefacts --warehouse dw show customers
    surrogate,customer,version,status,name,city,country
    1,c1,1,complete,Ann Lee,Leeds,UK
    $ ./latefacts --warehouse dw show sales
    sale,date,customer_surrogate,product_surrogate,quantity,amount
    n1,2027-01-04,1,1,2,7.00
    s1,2027-01-05,1,1,1,3.50

One `load` takes any number of partitions, a `--customers` feed and a `--products` feed, and they all
race. A product feed has the columns product, name, brand and category. If a complete member arrives
with other attributes, it gets a new version row under the same surrogate, and the earlier row is
shown as `superseded`.

A feed's row is a *stub* if its three attribute cells are empty or hold only spaces, as in `C7,,,`.
Like a sale, it only names its member, so a new key gets a placeholder, and its sales count as
`waiting`. The real row then fills it in place, with any date or none. **A stub for a member that's
already complete is accepted and changes nothing.** A stub and a real row for one member in the same
feed disagree. Blank versions that an earlier release saved stay as they are.

Feeds can't be joined with `cat`. A row that has all four of its feed's column names, in any order, is
taken for a second header and is bad. A row with only some of them is an ordinary one.

A partition or a feed whose last line has no line ending is refused, since it may be cut off. If you
know that it's whole, add the ending with `echo >> FILE`, or in bash load `<(cat FILE; echo)`.
**A cut just after a line ending isn't noticed.** The rows before it load, and loading the whole file
later adds the rest.

A load is saved whole or not at all. It's safe to run it again, unless it has an undated feed and a
newer feed has been loaded since. It would then supersede an undated one, or be refused after a dated
one. The exit code is 1 for a bad row, header or last line, and 2 for a wrong command line, a damaged
warehouse, or a file that can't be read as text or written. If only the summary can't be written, the
message says that the load was saved.

Loads of one warehouse take turns. If a link to it is switched or a copy is put back while a load runs,
that load saves nothing, exits with 2 and says that the warehouse changed. Run it again.

**One limit remains, at the very end of a save,** while it takes a last look at the old file and then
renames the new one. That's an instant, plus the time to read the file once.
- A file that's copied or moved *into the same folder* just then can still be saved over. So put back
  the whole folder, or hold the loads' lock, as in `flock dw cp copy/warehouse.bin dw`.
- If the folder is moved or a link is switched just then, the load goes to the folder that it read,
  and exits with 0, as if it had ended first. The replacement is untouched.

Let a copy finish before you start another load, which could otherwise find no warehouse or half of one.

## Dates, history and totals
`--as-of` says that a load's feeds describe their members on that date. Dated feeds can be loaded in
any order. Here Ann moves to York:

    $ printf 'customer,name,city,country\nC1,Ann Lee,York,UK\n' > moved.csv
    $ ./latefacts --warehouse dw load --as-of 2027-01-05 --customers moved.csv
    sales: 0 new, 0 already loaded
    customers: 0 new, 0 filled, 1 changed, 0 placeholders left
    products: 0 new, 0 filled, 0 changed, 1 placeholder left
    $ ./latefacts --warehouse dw show customer-history
    surrogate,customer,version,from,until,name,city,country
    1,c1,1,,2027-01-05,Ann Lee,Leeds,UK
    1,c1,2,2027-01-05,,Ann Lee,York,UK
    $ ./latefacts --warehouse dw totals --by city,month
    city,month,sales,quantity,amount,waiting
    Leeds,2027-01,1,2,7.00,1
    York,2027-01,1,1,3.50,1

A version is in force on its `from`, and not on its `until`. The first also covers all earlier dates.
`show product-history` is the same for products. A real row is bad if it disagrees with a loaded one
for that member and date, or if it has no date and its member has a real row that's dated.

**A wrong dated row can't be corrected.** The way back is a copy of the warehouse's folder from before
that load. Put the copy in its place, and run the later loads again.

**Undated history gives a sale the member's last undated version,** whatever the sale's date, until a
dated feed starts another. Earlier undated versions get no sales, and only `show customers` and
`show products` list them.

`--by` takes any of month, customer, city, country, product, brand and category. `waiting` counts a
row's sales whose customer or product is still a placeholder, as tea is above.

## Speed
Each run holds the whole warehouse in memory, and each load rewrites it. Ten million sales load in
about 6 s on four cores, in 1.7 GB, and adding one more to them takes 5 s. Only reading the files is
parallel, so one core takes about 7 s. STET_CORES sets how many are used.

After a year of daily lists for 50,000 customers, the next one loads in about 0.1 s, or in 1.2 s if
every other day was missed. Totals of ten million sales by city and month take about 6 s.

## What's proved
In a load, *workers* read the files and send requests to one *owner task*, which alone changes the
members. The rules for members, stubs and dates are proved of what the owner does with each request.
**That the workers ask for just what the files say is only tested,** beyond what's listed under "Of a
load that succeeds". So it's only tested that a whole load leaves a stub's member waiting, stores a
real row's attributes as written, and leaves alone the members that it doesn't list.

Of members:
- Each natural key has one surrogate, and no two keys share one.
- No member is removed or renumbered, or becomes a placeholder again. All the attributes that real
  rows have given it stay in its version rows.
- Looking up an unknown key adds one placeholder with the default attributes, and looking up a known
  one changes nothing.
- Filling a placeholder keeps its surrogate, adds no version, changes only its attributes and marks
  it complete. No other member changes.
- The owner replies with the surrogates of the keys that it was asked about. Each reply is still true
  when the load ends, in whatever order the requests came.
- Spaces and tabs around a key don't matter, and nor does the letter case of an ASCII key.

Of stubs:
- A feed's row is read as a stub if all of its attribute cells are blank, and otherwise with those
  cells as written. Which columns those are, and which characters are blank, is only tested.
- Given a stub, the owner adds a placeholder if the key is new. It adds no other version, and makes no
  member complete. The real row keeps the stub's surrogate.

Of dates and totals, where a row is a real one and not a stub:
- A dated row records its member's attributes for that date alone. Loading it again changes nothing.
- A row clashes with earlier loads in just two cases: it disagrees with one about its member on that
  date, or it's undated and its member has a dated row.
- A member's history starts with its last undated version, or else its earliest dated one. Each later
  version starts on the date of a row that changed its attributes. On any row's date, the version in
  force has that row's attributes.
- The same dated rows give a member the same history, in whatever order they were loaded.
- On any date, exactly one version of each member is in force, and looking up the member's attributes
  on that date gives that version's.
- Totals count each sale in exactly one row, so they add up to the count, quantity and amount of all
  the sales. No row is empty. Which row a sale belongs in, and whether it's waiting, is only tested.

Of a load that succeeds:
- It reads each of its files to the end, and none of them lacks its last line ending. Each row of sales
  counts once, as new or as already loaded, and no other sale is added.
- Each row's sale is in the warehouse, with the id, date, quantity and amount from its own cells, and
  with surrogates that lead to the customer and product that the row named.
- Each member that a feed lists has a surrogate. A real row's member is complete, and a real dated row
  is recorded for its date.

The last two assume that each worker gets the owner's reply to its own request, which is only
tested. These proofs start from the rows and cells that the CSV reader returns.

Of what's saved:
- A run saves at most once, after taking the lock, and only the warehouse that a successful load left.
- What it saves has every sale, undated version and dated row that it read. Those sales are unchanged,
  and their surrogates name the same keys. Reading changes nothing but a key that normalises
  differently today.
- A warehouse that can't be read is never replaced. A new one is started only if its file is missing.
- A save is always on the condition that the file still has the bytes that the load read.
- The bytes that are saved read back as the same warehouse, and they're refused if any one byte has
  changed.

These proofs stop at the calls that lock, read and write the file. That those calls notice a replaced
file or folder is only tested.

## What's checked at run time
- The dimensions that come back from the owner task are checked against those that went in, for a member
  that was renumbered, lost an undated version or a dated row, or was filled by opening a version. The
  owner takes in no row that its member refuses. Each new sale's surrogates exist. The proofs about
  loads and saves rely on these checks, and a load that failed one would stop without saving.
- A saved warehouse has a checksum that matches, one surrogate for each key, and members for every
  sale, or it's reported as damaged. The checksum is a CRC-32, which is for accidents, not forgery.
  A warehouse from the first release has none until its next load, so damage to it may go unnoticed.

## What's only tested
- That racing workers get answers which match some sequential order, and that each key has one
  surrogate at every moment of a race.
- That a feed's attributes get from its columns to the owner, and that valid files are accepted.
  Generated series of loads are compared with a simple model, in all five tables, the totals and the
  summary. That covers the versions' numbers, the order of the totals and the count of changes.
- That the saved warehouse keeps these rules through kills, power cuts, a failing disk and two loads
  at once, that the lock is held until the save, and that a warehouse which is cut short is refused.
- That a load leaves alone a warehouse that's put in its place, and any later load's sales there, but
  for the limit above. Five ways to replace one are tried before each of a load's file operations.
- That a member which was saved under older rules for keys is found under today's, and that a
  warehouse from before versions had dates is read with all its versions.
- That what's saved matches a kept sample with dated history, byte for byte, and that blank versions
  from before stubs stay as they are.
- That a feed's row is refused if it would do as the header.
- A year of daily feeds, by slow/year.sh, which takes minutes and isn't part of the gate.
- Letter case outside ASCII, other kinds of spaces, the command line, reading CSV, ids, dates and
  numbers, and all that's printed.
