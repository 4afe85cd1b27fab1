#!/bin/sh
# Races 8 partitions and a feed on real threads, and checks every row of the result. Each partition
# meets the same keys in the same order, in a spelling of its own. ROWS sets a partition's size.
set -eu
export LC_ALL=C STET_CORES=4
rows=${ROWS:-100000}
customers=$((rows / 2))

for part in 0 1 2 3 4 5 6 7; do
  awk -v part=$part -v rows="$rows" -v customers=$customers 'BEGIN {
    print "sale,date,customer,product,quantity,amount"
    prefix = (part % 2 ? " " : "") (part < 4 ? "c" : "C")
    for (n = 0; n < rows; n++)
      printf "%d-%d,2027-01-04,%s%d,P%d ,1,2.50\n", part, n, prefix, n % customers, n % 1000
  }' > part$part.csv
done

# Prints a feed of every nth customer.
feed() {
  awk -v step="$1" -v customers=$customers 'BEGIN {
    print "customer,name,city,country"
    for (n = 0; n < customers; n += step) printf "C%d,Name %d,Leeds,UK\n", n, n
  }'
}

feed 2 > half.csv
feed 1 > all.csv

"$PROGRAM" --warehouse dw load part0.csv part1.csv --customers half.csv > summary
grep -qx "customers: $customers new, 0 filled, 0 changed, $((customers / 2)) placeholders left" summary
"$PROGRAM" --warehouse dw show sales > early

# A second run loads the other partitions while this one fills the placeholders.
"$PROGRAM" --warehouse dw load part[2-5].csv > /dev/null &
other=$!
"$PROGRAM" --warehouse dw load part[5-7].csv --customers all.csv > /dev/null
wait $other

for table in customers products sales; do "$PROGRAM" --warehouse dw show $table > $table; done
head -n $((2 * rows + 1)) sales | cmp - early

awk -F, -v rows="$rows" -v customers=$customers '
  function check(holds, what) { if (!holds) { print what ": " $0; failed = 1; exit 1 } }
  FNR == 1 { next }
  FILENAME == "customers" {
    check(!($1 in customer) && !seen[$2]++, "a surrogate or a key has two rows")
    check($3 == 1 && $4 == "complete" && $5 == "Name " substr($2, 2), "it was not filled in place")
    customer[$1] = $2
  }
  FILENAME == "products" {
    check(!($1 in product) && !seen[$2]++ && $4 == "placeholder", "it is not one placeholder")
    product[$1] = $2
  }
  FILENAME == "sales" {
    n = substr($1, 3)
    check(customer[$3] == "c" n % customers && product[$4] == "p" n % 1000, "it names other members")
    sales++
  }
  END { if (!failed) check(sales == 8 * rows, "sales were lost or repeated") }
' customers products sales
