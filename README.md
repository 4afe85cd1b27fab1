# latefacts

Loads sales into a small warehouse, from CSV partitions that are read in parallel. A sale often names
a customer or a product that hasn't arrived yet. That key gets a *placeholder* member, with a
surrogate key and "Unknown" attributes, so the sale loads at once. When the real member arrives, it
fills the placeholder in place and keeps the surrogate.

## Running it

    stet build && cp tmp/main tmp/latefacts && cd tmp

Two partitions name the same customer, who isn't known yet:

    $ printf 'sale,date,customer,product,quantity,amount\nn1,2027-01-04,C1,tea,2,7.00\n' > north.csv
    $ printf 'sale,date,customer,product,quantity,amount\ns1,2027-01-05, c1 ,TEA,1,3.50\n' > south.csv
    $ ./latefacts --warehouse dw load north.csv south.csv
    sales: 2 new, 0 already loaded
    customers: 1 new, 0 filled, 0 changed, 1 placeholder left
    products: 1 new, 0 filled, 0 changed, 1 placeholder left
    $ ./latefacts --warehouse dw show customers
    surrogate,customer,version,status,name,city,country
    1,c1,1,placeholder,Unknown,Unknown,Unknown

Then she arrives:

    $ printf 'customer,name,city,country\nC1,Ann Lee,Leeds,UK\n' > customers.csv
    $ ./latefacts --warehouse dw load --customers customers.csv
    sales: 0 new, 0 already loaded
    customers: 0 new, 1 filled, 0 changed, 0 placeholders left
    products: 0 new, 0 filled, 0 changed, 1 placeholder left
    $ ./latefacts --warehouse dw show customers
    surrogate,customer,version,status,name,city,country
    1,c1,1,complete,Ann Lee,Leeds,UK
    $ ./latefacts --warehouse dw show sales
    sale,date,customer_surrogate,product_surrogate,quantity,amount
    n1,2027-01-04,1,1,2,7.00
    s1,2027-01-05,1,1,1,3.50

One `load` takes any number of partitions, a `--customers` feed and a `--products` feed, and they all
race. A product feed has the columns product, name, brand and category. If a complete member arrives
with other attributes, it gets a new version row under the same surrogate, and the earlier row is
shown as `superseded`.

A load is saved whole or not at all, and it's safe to run it again. The exit code is 1 for a bad row
or header, and 2 for a wrong command line or a file that can't be read as text or written.

Each run holds the whole warehouse in memory, and each load rewrites it. Ten million sales load in
about 6 s on four cores, in 1.7 GB, and adding one more to them takes 5 s. Only reading the files is
parallel, so one core takes about 7 s. STET_CORES sets how many are used.

## What's proved
These hold for the warehouse in memory.
- Each natural key has one surrogate, and no two keys share one. No member is removed or renumbered.
- Looking up an unknown key adds one placeholder with the default attributes, and looking up a known
  one changes nothing.
- Filling a placeholder keeps its surrogate, adds no version, changes only its attributes and marks
  it complete. No other member changes.
- A loaded sale is never changed or removed, and its surrogates go on naming the same keys. A sale
  with a new id is always added, and one with a known id never is.
- Spaces and tabs around a key don't matter, and nor does the letter case of an ASCII key.

## What's checked at run time
- The dimensions that come back from a load's owner task have kept every earlier surrogate, and each
  new sale's surrogates exist. The proof about sales relies on both checks.
- A saved warehouse has one surrogate for each key, and members for every sale, or it's reported as
  damaged. So is one whose checksum doesn't match.

## What's only tested
- That racing workers get answers which match some sequential order, and that each row of a file
  ends up as a sale with the surrogates of the keys that it named.
- That the saved warehouse keeps these rules through kills, power cuts, a failing disk and two loads
  at once.
- Letter case outside ASCII, other kinds of spaces, reading CSV, and all that's printed.
