#!/bin/sh
# Replaces a warehouse, as a person would, while a load of it waits for its file on a named pipe.
set -eu

for sale in s1 s2 s3; do
  printf 'sale,date,customer,product,quantity,amount\n%s,2027-01-04,c%s,tea,1,1\n' $sale $sale > $sale.csv
done
printf 'customer,name,city,country\ncs1,Ann,Wrong,UK\n' > wrong.csv
mkfifo pipe

load() { folder=$1; shift; "$PROGRAM" --warehouse "$folder" load "$@" > /dev/null; }
show() { for table in sales customers; do "$PROGRAM" --warehouse "$1" show $table; done; }

# A load opens its files after it has read the warehouse, so this returns once it has.
start_slow_load() {
  load "$1" pipe 2> message &
  slow=$!
  exec 3> pipe
}

expect_slow_load_is_refused() {
  cat s2.csv >&3
  exec 3>&-
  status=0
  wait $slow || status=$?
  [ $status = 2 ] || { echo "$way: the slow load exited with $status"; exit 1; }
  grep -qx "latefacts: $1: the warehouse changed while this load ran, so nothing was saved" message
}

way='ln -sfn b current'
load a s1.csv
load b s3.csv
ln -s a current
{ show a; show b; } > expected
start_slow_load current
eval "$way"
expect_slow_load_is_refused current
{ show a; show b; } | diff expected -

# A folder that holds just the same is still another warehouse, with a lock of its own.
way='ln -sfn twin current'
cp -r b twin
start_slow_load current
eval "$way"
expect_slow_load_is_refused current
diff -r b twin

load right s1.csv
load right s3.csv
show right > expected

for way in 'rm -r dw; cp -r copy dw' 'mv dw old; mv copy dw' 'cp copy/* dw' 'cp -p copy/* dw'; do
  rm -rf dw copy old
  load dw s1.csv
  cp -r dw copy
  load dw --as-of 2027-01-04 --customers wrong.csv
  start_slow_load dw
  eval "$way"

  # In a new folder this load ends first, and in the same one it waits for the slow load.
  (exec 3>&-; load dw s3.csv) &
  later=$!
  case $way in cp*) ;; *) wait $later; later= ;; esac
  expect_slow_load_is_refused dw
  [ -z "$later" ] || wait $later
  show dw | diff expected -
done
