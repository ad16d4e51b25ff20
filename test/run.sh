#!/bin/sh
# Tests what only the built program, $PROGRAM, can show. It runs in an empty folder.
set -eu

# Runs a command, saves what it prints in the files out and err, and checks its exit code.
expect_exit() {
  expected=$1
  shift
  code=0
  "$@" > out 2> err || code=$?
  [ "$code" = "$expected" ] || { echo "$*: exited with $code, not $expected: $(cat err)"; exit 1; }
}

# There's no resets.csv or calendar.csv, since those are optional.
mkdir in
printf 'part,since,transit_days,no_change_days\nNUT,2020-01-01,2,5\n' > in/parts.csv
printf 'part,shipment,date,total\nNUT,N-1,2020-01-06,70\n' > in/shipments.csv
printf 'part,shipment,date,total\nNUT,N-1,2020-01-08,70\n' > in/receipts.csv
printf 'part,issued,date,total\nNUT,2020-01-02,2020-01-20,100\n' > in/demand.csv
printf 'part,issued,week,total\nNUT,2020-01-02,2020-W03,100\n' > in/promises.csv

expect_exit 0 "$PROGRAM" in --as-of 2020-01-10
grep -q 'NUT  *covered' out

# With no --as-of it reports on the local date, by when the promise has long been missed.
before=$(TZ=JST-9 date +%F)
expect_exit 1 env TZ=JST-9 "$PROGRAM" in
grep -qE "NUT +short +($before|$(TZ=JST-9 date +%F)) +30" out

# Output that was lost isn't mistaken for a result.
[ ! -c /dev/full ] || expect_exit 3 sh -c '"$PROGRAM" in --as-of 2020-01-10 > /dev/full'

# An optional file that's there but can't be read is an error.
folder() { mkdir "$1"; }
broken_link() { ln -s gone "$1"; }
looping_link() { ln -s "$1" "$1"; }
not_utf8() { printf '\377\376' > "$1"; }
in_capitals() { touch "$(echo "$1" | tr a-z A-Z)"; }

for file in resets.csv calendar.csv; do
  for fault in folder broken_link looping_link not_utf8 in_capitals; do
    cp -R in "$fault-$file"
    (cd "$fault-$file" && "$fault" "$file")
    expect_exit 2 "$PROGRAM" "$fault-$file" --as-of 2020-01-10
  done
done
