#!/bin/sh
# Tests the built program, $PROGRAM, on a fact that comes before its customer, and on lost output.
set -eu

printf 'sale,date,customer,product,quantity,amount\ns1,2027-01-04, C1,tea,2,7\n' > sales.csv
printf 'customer,name,city,country\nc1,Ann Lee,Leeds,UK\n' > customers.csv

"$PROGRAM" --warehouse dw load sales.csv
"$PROGRAM" --warehouse dw show customers | grep -qx '1,c1,1,placeholder,Unknown,Unknown,Unknown'

"$PROGRAM" --warehouse dw load --customers customers.csv
"$PROGRAM" --warehouse dw show customers > shown
printf 'surrogate,customer,version,status,name,city,country\n1,c1,1,complete,Ann Lee,Leeds,UK\n' |
  diff - shown
"$PROGRAM" --warehouse dw show sales | grep -qx 's1,2027-01-04,1,1,2,7.00'

# Output that can't be written exits with 2, like any other file, and says what became of the load.
[ -w /dev/full ] || exit 0
status=0
"$PROGRAM" --warehouse quiet load sales.csv > /dev/full 2> message || status=$?
[ $status = 2 ]
grep -qx "latefacts: the load was saved, but its summary was lost: standard output: the disk is full" message
"$PROGRAM" --warehouse quiet show sales | grep -qx 's1,2027-01-04,1,1,2,7.00'
