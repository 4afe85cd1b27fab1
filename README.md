# latefacts

Loads sales into a small warehouse, from CSV partitions that are read in parallel. A sale often names
a customer or a product that hasn't arrived yet. That key gets a *placeholder* member, with a
surrogate key and "Unknown" attributes, so the sale loads at once. When the real member arrives, it
fills the placeholder in place and keeps the surrogate.

## Running it

    stet build && cp tmp/main tmp/latefacts && cd tmp

Two partitions name the same customer, who isn't known yet:

    $ printf 'sale,date,customer,product,quantity,amount\nn1,2027-01-04,C1,tea,2,7.00\n' > north.csv
    $ printf 'sale,date,customer,product,quantity,amount\ns1,2027-01-05, c1 ,TEA,1,3.50\n' > south.csv
    $ ./latefacts --warehouse dw load north.csv south.csv
    sales: 2 new, 0 already loaded
    customers: 1 new, 0 filled, 0 changed, 1 placeholder left
    products: 1 new, 0 filled, 0 changed, 1 placeholder left
    $ ./latefacts --warehouse dw show customers
    surrogate,customer,version,status,name,city,country
    1,c1,1,placeholder,Unknown,Unknown,Unknown

Then she arrives:

    $ printf 'customer,name,city,country\nC1,Ann Lee,Leeds,UK\n' > customers.csv
    $ ./latefacts --warehouse dw load --customers customers.csv
    sales: 0 new, 0 already loaded
    customers: 0 new, 1 filled, 0 changed, 0 placeholders left
    products: 0 new, 0 filled, 0 changed, 1 placeholder left
    $ ./latefacts --warehouse dw show customers
    surrogate,customer,version,status,name,city,country
    1,c1,1,complete,Ann Lee,Leeds,UK
    $ ./latefacts --warehouse dw show sales
    sale,date,customer_surrogate,product_surrogate,quantity,amount
    n1,2027-01-04,1,1,2,7.00
    s1,2027-01-05,1,1,1,3.50

One `load` takes any number of partitions, a `--customers` feed and a `--products` feed, and they all
race. A product feed has the columns product, name, brand and category. If a complete member arrives
with other attributes, it gets a new version row under the same surrogate, and the earlier row is
shown as `superseded`.

A load is saved whole or not at all. It's safe to run it again, unless a newer feed has been loaded
since, whose attributes it would supersede. The exit code is 1 for a bad row or header, and 2 for a
wrong command line, a damaged warehouse, or a file that can't be read as text or written. If only the
summary can't be written, the message says that the load was saved.

Each run holds the whole warehouse in memory, and each load rewrites it. Ten million sales load in
about 6 s on four cores, in 1.7 GB, and adding one more to them takes 5 s. Only reading the files is
parallel, so one core takes about 7 s. STET_CORES sets how many are used.

## What's proved
Of members:
- Each natural key has one surrogate, and no two keys share one. No member is removed or renumbered,
  loses a version, or becomes a placeholder again.
- Looking up an unknown key adds one placeholder with the default attributes, and looking up a known
  one changes nothing.
- Filling a placeholder keeps its surrogate, adds no version, changes only its attributes and marks
  it complete. No other member changes.
- The owner task does just that for each request, in the dimension that it names. Its reply has those
  keys' surrogates, and is still true when the load ends, in whatever order the requests came.
- Spaces and tabs around a key don't matter, and nor does the letter case of an ASCII key.

Of a load that succeeds:
- It reads each of its files to the end. Each row of sales counts once, as new or as already loaded,
  and no other sale is added.
- Each row's sale is in the warehouse, with the id, date, quantity and amount from its own cells, and
  with surrogates that lead to the customer and product that the row named.
- Each member that a feed lists is complete.

The last two assume that the mailbox gives each worker the reply to its own request, which is only
tested. These proofs start from the rows and cells that the CSV reader returns.

Of what's saved:
- A run saves at most once, after taking the lock, and only the warehouse that a successful load left.
- What it saves has every sale and version that it read. Those sales are unchanged, and their
  surrogates name the same keys. Reading changes nothing but a key that normalises differently today.
- A warehouse that can't be read is never replaced. A new one is started only if its file is missing.
- The bytes that are saved read back as the same warehouse, and they're refused if any one byte has
  changed.

These proofs stop at the calls that lock, read and write the file.

## What's checked at run time
- The dimensions that come back from the owner task are ones that a single load could have made, with
  no member renumbered, no version lost and no placeholder filled by opening one. Each new sale's
  surrogates exist. The proofs about loads and saves rely on both checks, and a load that failed one
  would stop without saving.
- A saved warehouse has a checksum that matches, one surrogate for each key, and members for every
  sale, or it's reported as damaged. The checksum is a CRC-32, which is for accidents, not forgery.
  A warehouse from the first release has none until its next load, so damage to it may go unnoticed.

## What's only tested
- That racing workers get answers which match some sequential order, and that each key has one
  surrogate at every moment of a race.
- That a feed's attributes get from its columns to the owner, and that valid files are accepted.
  Generated series of loads are compared with a simple model, in all three tables and in the summary.
- That the saved warehouse keeps these rules through kills, power cuts, a failing disk and two loads
  at once, that the lock is held until the save, and that a warehouse which is cut short is refused.
- That a member which was saved under older rules for keys is found under today's.
- Letter case outside ASCII, other kinds of spaces, the command line, reading CSV, ids, dates and
  numbers, and all that's printed.
