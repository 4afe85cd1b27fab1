#!/bin/sh
# Loads a year of full daily lists for 50,000 customers, out of order, and checks the speed of each
# load, the history and the totals. Run it as `PROGRAM=tmp/main slow/year.sh`, after `stet build`.
set -eu
export LC_ALL=C
program=$(realpath "$PROGRAM")
folder=$(mktemp -d)
trap 'rm -r "$folder"' EXIT
cd "$folder"

awk 'BEGIN {
  split("31 28 31 30 31 30 31 31 30 31 30 31", days)
  for (month = 1; month <= 12; month++)
    for (day = 1; day <= days[month]; day++) printf "2026-%02d-%02d\n", month, day
}' > dates

# Customer n moves from Leeds to York on day n % 1000 of the year, counting from 0, if there is one.
# Each has a sale on day 200.
awk -v date="$(sed -n 201p dates)" 'BEGIN {
  print "sale,date,customer,product,quantity,amount"
  for (n = 0; n < 50000; n++) printf "%d,%s,c%d,tea,2,0.01\n", n, date, n
}' > sales.csv
"$program" --warehouse dw load sales.csv > /dev/null

for step in $(seq 0 364); do
  day=$((step * 101 % 365))
  awk -v day=$day 'BEGIN {
    print "customer,name,city,country"
    for (n = 0; n < 50000; n++) printf "C%d,Name %d,%s,UK\n", n, n, (day < n % 1000 ? "Leeds" : "York")
  }' > feed.csv
  date=$(sed -n $((day + 1))p dates)
  timeout 10 "$program" --warehouse dw load --as-of "$date" --customers feed.csv > /dev/null
done

awk '{ date[NR - 1] = $0 } END {
  print "surrogate,customer,version,from,until,name,city,country"
  for (n = 0; n < 50000; n++) {
    day = n % 1000
    printf "%d,c%d,1,,%s,Name %d,%s,UK\n", n + 1, n, (day ? date[day] : ""), n, (day ? "Leeds" : "York")
    if (0 < day && day < 365) printf "%d,c%d,2,%s,,Name %d,York,UK\n", n + 1, n, date[day], n
  }
}' dates > expected
"$program" --warehouse dw show customer-history | cmp - expected

"$program" --warehouse dw totals --by city > totals
diff - totals <<END
city,sales,quantity,amount,waiting
Leeds,39950,79900,399.50,39950
York,10050,20100,100.50,10050
END

# The saved file grows with the changes, and not with the 18 million rows.
[ "$(wc -c < dw/warehouse.bin)" -lt 10000000 ]
