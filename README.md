# latefacts

This command loads sales from CSV files into a small data warehouse, and totals them. It's for sales
that arrive before the customers and products that they name, which are the warehouse's *members*.

Each member has a *key*, such as C1, and the warehouse gives it a number, its *surrogate*. A sale with an
unknown key loads at once, because the key gets a *placeholder* whose attributes are "Unknown". When the
real member arrives, it fills the placeholder and keeps the surrogate, so the sale needs no repair.

## Loading sales

    stet build && cp tmp/main tmp/latefacts && cd tmp

A file of sales is a *partition*. These two name the same customer, who isn't known yet. A key's letter
case and the spaces around it don't matter.

    $ printf 'sale,date,customer,product,quantity,amount\nn1,2027-01-04,C1,tea,2,7.00\n' > north.csv
    $ printf 'sale,date,customer,product,quantity,amount\ns1,2027-01-05, c1 ,TEA,1,3.50\n' > south.csv
    $ ./latefacts --warehouse dw load north.csv south.csv
    sales: 2 new, 0 already loaded
    customers: 1 new, 0 filled, 0 changed, 1 placeholder left
    products: 1 new, 0 filled, 0 changed, 1 placeholder left
    $ ./latefacts --warehouse dw show customers
    surrogate,customer,version,status,name,city,country
    1,c1,1,placeholder,Unknown,Unknown,Unknown

A file of members is a *feed*. This one fills her placeholder.

    $ printf 'customer,name,city,country\nC1,Ann Lee,Leeds,UK\n' > customers.csv
    $ ./latefacts --warehouse dw load --customers customers.csv
    sales: 0 new, 0 already loaded
    customers: 0 new, 1 filled, 0 changed, 0 placeholders left
    products: 0 new, 0 filled, 0 changed, 1 placeholder left
    $ ./latefacts --warehouse dw show customers
    surrogate,customer,version,status,name,city,country
    1,c1,1,complete,Ann Lee,Leeds,UK
    $ ./latefacts --warehouse dw show sales
    sale,date,customer_surrogate,product_surrogate,quantity,amount
    n1,2027-01-04,1,1,2,7.00
    s1,2027-01-05,1,1,1,3.50

One `load` takes any number of partitions, a `--customers` feed and a `--products` feed, and reads them
in parallel. A product feed has the columns product, name, brand and category. If a complete member
arrives with other attributes, it gets a new version under the same surrogate, and the earlier one is
shown as `superseded`.

## Dates and totals
`--as-of` says that a load's feeds describe their members on that date. Dated feeds can be loaded in
any order, and each sale is totaled as things stood when it was made. Here Ann moves to York.

    $ printf 'customer,name,city,country\nC1,Ann Lee,York,UK\n' > moved.csv
    $ ./latefacts --warehouse dw load --as-of 2027-01-05 --customers moved.csv
    sales: 0 new, 0 already loaded
    customers: 0 new, 0 filled, 1 changed, 0 placeholders left
    products: 0 new, 0 filled, 0 changed, 1 placeholder left
    $ ./latefacts --warehouse dw show customer-history
    surrogate,customer,version,from,until,name,city,country
    1,c1,1,,2027-01-05,Ann Lee,Leeds,UK
    1,c1,2,2027-01-05,,Ann Lee,York,UK
    $ ./latefacts --warehouse dw totals --by city,month
    city,month,sales,quantity,amount,waiting
    Leeds,2027-01,1,2,7.00,1
    York,2027-01,1,1,3.50,1

A version is in force on its `from`, and not on its `until`. The first also covers all earlier dates.
`show products` and `show product-history` print the same tables for products.

`--by` takes any of month, customer, city, country, product, brand and category. `waiting` counts the
sales whose customer or product is still a placeholder, as tea is above.

## Stubs
A feed's row is a *stub* if its three attributes are empty or hold only spaces, as in `C7,,,`. Any other
row is a *real* one. Like a sale, a stub only names its member, so a new key gets a placeholder, which a
real row with any date or none can fill later. A stub for a complete member changes nothing.

## When a load is refused
A load is saved whole or not at all, and loads of one warehouse take turns. A sale that's the same as a
loaded one is skipped, so you can run a load again, unless it has an old undated feed (see Limits).

A load exits with 1, and names the file and the line, for a bad header or cell, or for any of these:
- A sale has the id of a different sale.
- Two rows of a feed disagree about a member, as a stub and a real row do.
- A real row disagrees with a loaded one for that member and date, or it has no date and its member has
  a real row that's dated.
- A feed's row has all four of its column names, in any order, as when feeds are joined with `cat`.
- A file's last line has no ending, so the file may be cut off. If you know that it's whole, add the
  ending with `echo >> FILE`.

The exit code is 2 for a wrong command line, a damaged warehouse, or a file that can't be read as text
or written. If only the summary can't be written, the message says that the load was saved. A load also
exits with 2, and saves nothing, if its warehouse is replaced while it runs. Run it again.

## Limits
**Some mistakes in a file aren't noticed, or are reported as something else.**
- If a file is cut just after a line ending, the rows before the cut load. The whole file adds the rest.
- A file that isn't UTF-8 and also lacks its last ending, such as a zip, is reported as "may be cut off".
- Two stray quotes in an ignored column, such as ditto marks, turn what's between them into one cell.
  The sales in that cell aren't loaded.
- Sale ids have to be unique across shops. If two shops use one id, the second sale is skipped when its
  details are the same, and refuses the load when they aren't.
- An id's letter case counts, so a sale that's sent as s1 and again as S1 counts twice.
- In a key, i, I, ı and İ are one letter, so "kır" and "kir" are one member. But é as one character and
  é as two make two members that look alike.
- "Unknown" in a feed is a real value, so loading what `show customers` prints completes every
  placeholder.

**History is hard to change.**
- A wrong dated row can't be corrected. Put back a copy of the warehouse's folder from before that load,
  and run the later loads again.
- Until a dated row starts another version, all of a member's sales go to its last undated one. Earlier
  undated versions get no sales, and only `show customers` and `show products` list them.
- Loading an old undated feed again brings its attributes back, or is refused after a dated one.
- A feed can't blank all three of a member's attributes, since that row is a stub.

**A save has a few gaps.**
- If the disk fails at a save's last sync, the load exits with 2 although it was saved. Running it again
  counts nothing twice.
- A save takes a last look at the old file and then renames the new one, which takes about as long as
  reading the file. A file that's copied or moved into the same folder just then can be saved over. So
  put back the whole folder, or hold the loads' lock, as in `flock dw cp copy/warehouse.bin dw`.
- If the folder is moved or a link to it is switched just then, the load goes to the folder that it
  read, and exits with 0. The replacement is untouched.
- Let a copy finish before you start a load, which could otherwise find no warehouse or half of one.
- The warehouse's checksum catches accidents, and not forgery.

**Warehouses from earlier releases are still read, but don't go back to those releases.**
- The release before stubs still loads into today's warehouse, and takes a stub for a real row, which
  completes its member. Such a blank version stays, counts as a real row and keeps its sales.
- Releases from before dates report today's warehouse as damaged, and leave it alone.
- The first release saved no checksum, so damage can go unnoticed until the next load adds one.
- If an old warehouse has two keys that are one today, such as "kır" and "kir", one of those members
  keeps its sales but can't be named again. A file that has one of those sales is refused.

## Speed and memory
Each run holds the whole warehouse in memory, and each load rewrites it. These were measured on four
cores, with ten million sales to 50,000 customers.

| Job | Time | Memory |
|-|-|-|
| Load the sales, from eight partitions | 4 s | 1.5 GB |
| Add one more sale to them | 4 s | 1.9 GB |
| Total them by city and month | 4 s | 1.5 GB |
| Load a daily list of the customers after a year of those, with no sales | 0.1 s | 0.1 GB |
| The same, if every other day was missed | 1.8 s | 1.3 GB |

Adding a sale takes more memory than the first load, because a load keeps the old file's bytes to see
whether it has changed. Only reading the files is parallel, so on one core the first load takes 5 s.
STET_CORES sets how many cores are used.

## What's proved
`stet prove` proves these for every input.
- Each key has one surrogate of its own. The spaces and tabs around a key don't matter, and nor does the
  case of an ASCII key.
- A load that succeeds stores each sale that it read once, with its own cells and the surrogates of the
  keys that it named, and adds no other. Each member in its feeds has a surrogate, and is complete if
  its row was real. No row is read from a file that lacks its last line ending.
- Applying a real row to a placeholder keeps the surrogate, adds no version and changes no other member.
  Applying a stub adds at most a placeholder.
- The same dated rows give a member the same history in any order. Exactly one version is in force on
  any date, and on a real row's date it has that row's attributes.
- Totals add up to the count, quantity and amount of all the sales.
- Only a load that succeeded is saved, and it loses or renumbers no sale, member or real row that the
  warehouse had. A warehouse that can't be read is never replaced.
- What's saved reads back the same, and is refused if any one byte of it changes.

The proofs about loads rely on checks that run in every load: that no member was renumbered, lost a row
or was filled by adding a version, that no row clashes, and that each sale's members exist. A load that
failed one would stop without saving. They also assume that when files are read in parallel, each
reader gets the reply to its own request for surrogates.

## What's only tested
`stet test --scripts` tests the rest.
- That each reader gets its own reply, and that racing readers act as if they took turns.
- That valid files are accepted, and that a whole load applies just the rows that its feeds have, with
  their attributes as written.
- Which row of the totals a sale is in, and whether it's waiting. Generated loads are compared with a
  simple model, in the totals, the summary and all five tables.
- That a warehouse survives kills, power cuts, a failing disk and two loads at once, and that a load
  notices when it's replaced.
- That warehouses from earlier releases are read, and that today's format matches a kept sample.
- Reading CSV, dates and numbers, spotting a second header, other letters and spaces in keys, the
  command line, and all that's printed.

The tests of the whole program are in src/scenes/, a file for each subject. slow/year.sh loads a year of
daily feeds, which takes minutes, so it's run by hand.
