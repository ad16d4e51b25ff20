#!/bin/sh
# Runs the built program on many parts, and on one part with a very long history.
set -eu

# Writes the folder `in`. Each required file has just its header, and both sides reset during 2026.
empty_books() {
  rm -rf in
  mkdir in
  echo 'part,since,transit_days,no_change_days' > in/parts.csv
  echo 'part,shipment,date,total' > in/shipments.csv
  echo 'part,shipment,date,total' > in/receipts.csv
  echo 'part,issued,date,total' > in/demand.csv
  echo 'part,issued,week,total' > in/promises.csv
  printf 'side,date\nsupplier,2026-06-30\nmanufacturer,2026-09-30\n' > in/resets.csv
}

# Runs the program on `in` with the options that follow $2, and saves what it prints in `out`. It
# says how long the job $1 took, and checks that the exit code is $2.
timed() {
  job=$1
  expected=$2
  shift 2
  start=$(date +%s)
  code=0
  "$PROGRAM" in "$@" > out || code=$?
  echo "$job took $(( $(date +%s) - start )) s"
  [ "$code" = "$expected" ]
}

# Writes the folder `in`: $1 parts with $2 shipments each, spread over 2026, and weekly releases.
# One receipt of each part is 1 short, and the last shipment is in transit.
generate() {
  empty_books
  awk -v parts="$1" -v count="$2" '
    function date(n) { return sprintf("%d-%02d-%02d", 2026 + int(n / 336), int(n % 336 / 28) + 1, n % 28 + 1) }
    BEGIN {
      for (p = 0; p < parts; p++) {
        print "P" p ",2026-01-01,3,14" >> "in/parts.csv"
        shipped = received = shipped_reset = received_reset = 0
        for (s = 0; s < count; s++) {
          day = s == count - 1 ? 335 : int(s * 335 / count)
          if (day >= 168 && !shipped_reset++) shipped = 0
          if (day >= 252 && !received_reset++) received = 0
          print "P" p ",S" s "," date(day) "," (shipped += 10) >> "in/shipments.csv"
          if (s < count - 1) print "P" p ",S" s "," date(day) "," (received += s == 5 ? 9 : 10) >> "in/receipts.csv"
        }
        for (issued = 279; issued <= 335; issued += 7)
          for (day = 336; day < 396; day++)
            print "P" p "," date(issued) "," date(day) "," received + 10 * (day - 335) >> "in/demand.csv"
        for (week = 1; week <= 12; week++)
          printf "P%d,2026-12-28,2027-W%02d,%d\n", p, week, shipped + 70 * week >> "in/promises.csv"
      }
    }'
}

check() {
  generate "$1" "$2"
  timed "$1 parts of $2 shipments" 1 --as-of 2026-12-28
  [ "$(grep -cE '^P[0-9]+ +short +2027-01-02 +10 +2027-01-02 +10 +1 +0 +0 +S4$' out)" = "$1" ]
}

check 2000 250
check 1 300000

# One part needs a piece on each of 300,000 days. Its pickup days are $1, its plan has $2 rows, and
# $3 says whether Sundays are worked.
check_plan() {
  empty_books
  printf 'part,since,transit_days,no_change_days,pickup_days\nP,2026-01-01,0,14,%s\n' "$1" > in/parts.csv
  printf 'day,working\nsaturday,yes\nsunday,%s\n' "$3" > in/calendar.csv
  awk 'BEGIN {
    for (n = 0; n < 300000; n++)
      printf "P,2026-12-28,%d-%02d-%02d,%d\n", 2027 + int(n / 336), int(n % 336 / 28) + 1, n % 28 + 1, n + 1
  }' >> in/demand.csv
  timed "a plan of $2 rows" 1 --as-of 2026-12-28 --csv plan
  [ "$(awk -F, 'NR > 1 { pieces += $4 } END { print NR - 1, pieces }' out)" = "$2 300000" ]
}

check_plan '' 300000 yes
check_plan sunday 1 no

# A truck holds one piece, and a trillion are needed in 300,000 days, all of which are worked. So
# each day has a row, and the rest goes by express.
empty_books
printf 'part,since,transit_days,no_change_days,max_packs\nP,2026-01-01,0,14,1\n' > in/parts.csv
printf 'day,working\nsaturday,yes\nsunday,yes\n' > in/calendar.csv
echo 'P,2026-12-28,2848-05-11,1000000000000' >> in/demand.csv
timed "spreading a load over 300000 pickups" 1 --as-of 2026-12-28 --csv plan
[ "$(grep -c ',normal,1,' out)" = 300000 ]
grep -q '^P,2026-12-28,express,999999700000,' out

# 2,000 parts promise more by the last week of 9999 than the pickups until then can carry.
empty_books
echo 'part,since,transit_days,no_change_days,pickup_days,max_packs' > in/parts.csv
awk 'BEGIN {
  for (p = 0; p < 2000; p++) {
    print "P" p ",2026-01-01,3,14,friday,1" >> "in/parts.csv"
    print "P" p ",2026-12-28,9999-W52,1000000000000" >> "in/promises.csv"
  }
}'
timed "2000 distant promises" 0 --as-of 2027-01-08 --csv warnings
[ "$(grep -c 'can bring only 416010 by then' out)" = 2000 ]

# One part has 100,000 canceled trucks, and a delivered one that's booked again and corrected as often.
empty_books
echo 'P,2026-01-01,3,14' >> in/parts.csv
echo 'P,A,2026-12-01,10' >> in/shipments.csv
echo 'P,A,2026-12-04,10' >> in/receipts.csv
echo 'P,2026-12-28,2026-12-28,10' >> in/demand.csv
awk 'BEGIN {
  for (n = 0; n < 100000; n++) {
    print "P,S" n ",2026-12-28,17\nP,,2026-12-28,10" >> "in/shipments.csv"
    day = sprintf("2026-12-%02d", 5 + n * 20 / 100000)
    print "P,A," day ",20\nP,," day ",10" >> "in/receipts.csv"
  }
}'
timed "100000 cancellations and corrections" 0 --as-of 2026-12-28 --csv summary
grep -qx 'P,covered,,,,0,0,0,100000,' out
