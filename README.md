# Running Totals Out of Step

A manufacturer and its supplier both record deliveries as running totals, and in time their totals drift apart.
This command, `reconcile`, is for the planner who has to sort that out. It reads both sides' records from CSV files,
and explains the gap between their totals. For each part, it then shows the first date that the part runs short, any
demand that was changed at too short notice, and what the supplier has to ship, and when.

## The terms that it uses

- A **running total** is all the pieces of a part since an agreed date. Each side **resets** its totals at its own
  year end. The command undoes the resets, so that the totals can be compared.
- A side's **book** lists what it has shipped or received. A **blank row** there has no shipment number, and is a
  correction, a return or a balance brought forward.
- A shipment, or truck, is **in transit** if it has no receipt and isn't past its due date.
- An **agreement** is a shipment that both sides counted alike, and at which their totals matched. All that came
  before the last agreement is taken as settled, and the report explains each difference after it.
- A **release** is one issue of a side's schedule, and replaces the one before. The manufacturer's says what total it
  requires by each day. The supplier's says what total it promises by each week, and a promise is taken to arrive
  on that week's last working day.
- The **no-change period** is the days after a release is issued, in which its demand should be the same as in the
  release before.
- Where the books disagree, there are two counts of what has arrived. The **lower count** has only what both books
  confirm since the last agreement, so it can be below both totals. The **higher count** believes whichever side
  says that more has arrived. Neither includes goods in transit.

## A small example

Build the command with `stet build`, which writes tmp/main. These lines then write the files for one part, and
report on it as of Friday 2027-01-08:

```sh
mkdir -p tmp/books
cat > tmp/books/parts.csv <<END
part,since,transit_days,no_change_days
BOLT,2026-09-01,3,10
END
cat > tmp/books/shipments.csv <<END
part,shipment,date,total
BOLT,A,2026-12-01,100
BOLT,B,2026-12-14,200
BOLT,C,2027-01-07,300
END
cat > tmp/books/receipts.csv <<END
part,shipment,date,total
BOLT,A,2026-12-04,100
BOLT,B,2026-12-17,180
END
cat > tmp/books/demand.csv <<END
part,issued,date,total
BOLT,2027-01-08,2027-01-14,300
BOLT,2027-01-08,2027-01-19,450
END
cat > tmp/books/promises.csv <<END
part,issued,week,total
BOLT,2027-01-04,2027-W02,400
BOLT,2027-01-04,2027-W03,500
END
tmp/main tmp/books --as-of 2027-01-08
```

They print this report:

```text
As of 2027-01-08

Part  Status  First short  By  Really short  In transit  Disputed  Changes  Warnings  Last agreed
BOLT  short   2027-01-14   20  2027-01-19           100        20        0         0  A

== BOLT ==
Runs short on 2027-01-14, by 20. If the higher count is right, it still does on 2027-01-19, by 50.
Last agreed at shipment A of 2026-12-01, on a total of 100.

Totals                 Own count  Resets  Since 2026-09-01  Since last agreed
Supplier shipped             300       0               300                200
Manufacturer received        180       0               180                 80

Differences since the last agreement:
Shipment  Date        Shipped  Received  Gap  Reason         Due
B         2026-12-14      100        80   20  counted short
C         2027-01-07      100         0  100  in transit     2027-01-11

Schedules, counted from the last agreement:
Date        Required  Promised  Expected  Balance
2027-01-08                            80
2027-01-11                           180
2027-01-14       200                 180      -20
2027-01-15       200       300       280       80
2027-01-19       350       300       280      -70
2027-01-22       350       400       380       30

Shipping plan:
Ship on     Freight  Quantity  Supplier total  Needed      Really needed  Not promised
2027-01-11  normal         20             320  2027-01-14  2027-01-19               20
2027-01-15  normal        150             470  2027-01-19  2027-01-19               70
```

The sides last agreed at shipment A. The supplier says that B had 100 pieces, but the manufacturer counted 80, so
the lower count is 180 and the higher count is 200. C brings 100 more on January 11. By the lower count, that's 20
too few for the 300 that are required by January 14. Even by the higher count, the 400 that are promised by
January 15 are 50 too few on January 19. The table of schedules leaves out the 100 that were agreed on, and its
Expected column goes by the lower count.

The folder [example/](example) has three parts, with resets, holidays and a changed release. Run
`tmp/main example --as-of 2027-01-08` to get [its report](test/example.out).

## Running it

    tmp/main FOLDER [--as-of DATE] [--part NAME] [--csv TABLE]

`--as-of` is the day of the report, which this page calls today, and it defaults to the local date. `--part` limits
the report to a part, and can be repeated. `--csv` prints one table for a spreadsheet, which can be `summary`,
`differences`, `changes`, `schedules`, `warnings` or `plan`.

The exit code is 1 if a part runs short by either count, or its demand changed inside the no-change period. It's 2
for bad input, 3 if output was lost, and otherwise 0.

The report begins with a summary, which has these columns:

- **First short** is the first date that's short by the lower count, and **By** is how many pieces are lacking then.
- **Really short** is the first date that's short even by the higher count.
- **Status** is `short` if the part has a Really short date. With only a First short date it's `disputed`, so a
  recount may be all that it needs. Otherwise it's `covered`, or `no demand` if the manufacturer has no release.
- **Disputed** is the gap that goods in transit don't explain. It's positive if the supplier counts more.
- **Changes** counts the changes to demand inside the no-change period.
- **Warnings** counts the things to check, such as an overdue truck that may need chasing, or a receipt from
  before its truck left. They change neither the status nor the exit code.

## The shipping plan

If a part needs more, its section of the report ends with a plan to send to the supplier.

The plan asks for the fewest whole packs that leave no day short, from today to the end of the demand. It counts
on the lower count, and on each shipment in transit from its due date, so it also bridges a gap before a
truck is due. It doesn't count on promises, since these shipments are how they get kept. So even a `covered`
part can have an express row. The plan changes neither the status nor the exit code.

- **Ship on** is the last day, from today on, that's both a working day and a pickup day, whose truck has
  room, and from which the packs would be due in time. They're due after `transit_days`, or on the next working
  day. A pickup on a holiday is skipped. **The plan uses the manufacturer's calendar for the supplier too.**
- **Freight** is `normal`, or `express` for the packs that have no such day. Those make one row, which
  comes first and is dated today, working day or not.
- **Supplier total** is what the supplier's own books will show after the row, if it ships just the plan.
  It allows for all of the supplier's resets before that day, including those still to come.
- **Needed** is the first day that would be short without the row's first pack. Several rows can share one.
- **Really needed** is the first day that's short by the higher count, with what's in transit and only the
  earlier rows. If it's later than Needed, or blank, recount before you pay for express freight.
- **Not promised** is what you have to negotiate: this row and the earlier ones, less what the promises
  still bring by Needed, kept between 0 and the row's Quantity.

If a part has a `max_packs`, the packs that don't fit on a pickup leave on the one before, in one row with any
that leave then already, and so on back. Those that are needed first move, so the later trucks are the full
ones. With 5 packs to a truck, 12 that have to leave by Monday become 2 on Thursday, 5 on Friday and 5 on Monday.
**Packs that fit on no pickup from today on go in the express row.** That isn't a pickup, so it has no limit.

Each numbered shipment that's dated today takes room on today's pickup: its quantity, rounded up to whole packs.
**That includes one that was sent by express,** since the files don't say how it went.

## The files

The folder holds UTF-8 CSV files, as in [example/](example). Dates are like 2027-01-08, and every
`total` is a running total in whole pieces, just as that side wrote it. Brackets mark what's optional.

| File | Columns | A row is |
|-|-|-|
| parts.csv | part, since, transit_days, no_change_days, [pack], [pickup_days], [max_packs] | the terms. Both totals were 0 as the day `since` began |
| shipments.csv | part, shipment, date, total, [due] | the supplier's total after a shipment |
| receipts.csv | part, shipment, date, total | the manufacturer's total after receiving one |
| demand.csv | part, issued, date, total, [counted_on] | what the manufacturer requires by a day |
| promises.csv | part, issued, week, total, [counted_on] | what the supplier promises by a week, such as 2027-W02 or any date in it |
| [resets.csv] | side, date, [part], [amount], [schedule_amount] | a reset by the `supplier` or `manufacturer`, at the end of that day |
| [calendar.csv] | day, working | a date or a weekday, such as `saturday`, and `yes` or `no`. The default is Monday to Friday |

- `pack` is the pieces in a pack, a whole number from 1. Blank means 1.
- `pickup_days` has weekday names in any case, separated by spaces, such as `tuesday thursday`. Blank means
  every day.
- `max_packs` is the most packs of that part that one pickup takes, a whole number from 1. Blank means no
  limit. Parts don't share a truck.
- A blank row leaves `shipment` empty. **Date a balance brought forward before any truck in transit left,** or it
  may be taken for that truck, and part of it left out of the lower count.
- A numbered shipment with no receipt is **canceled** if the supplier's next row for that part is blank, has the
  same date, and takes off exactly its quantity. It isn't if any blank row of the manufacturer's for that part takes
  off that quantity too. Both rows are left out of the differences, the counts and today's pickup, with a warning
  through the shipment's due date.
- A part's rows with the same `issued` date are one release. Keep the earlier releases in demand.csv,
  since changes are found by comparing each with the one before.
- A reset with no `part` is for every part. With no `amount`, that side's shipments or receipts restart
  from zero. Its schedule loses the same amount, unless `schedule_amount` gives another. Neither can be
  negative.
- A release's totals are in the count that was in use when it was issued, even past a year end. For a
  row that isn't, put a date from the year that it counts in under `counted_on`.
- If that's a later year, the reset between needs an `amount` or a `schedule_amount`, even once it has passed or
  the release has been replaced. **`schedule_amount` is what the release assumed** that the reset would take off.
  Say it requires 1,000 by the year end, and 100 more in the new count. That's 1,000, even if only 950 had come.
- A row that's counted on a day before `since`, or with no `counted_on` was issued before it, is refused.
  Give its total as counted from `since`, and put that date under `counted_on`.

## Limits

The command knows only what the files say, and it has to guess what a blank row is for. Matching totals don't count
as an agreement while a double booking may stand in for a truck with no receipt, or a surplus may be a truck that's
still in transit. But other mistakes get through.

### What can hide a shortage or a change

- **Mistakes that cancel out are settled by an agreement.** A stray receipt can pass for a lost truck, and a return
  for the correction of a double booking. Put a mistake right in its own row, and look into each difference before
  the next truck settles it.
- **A truck in transit counts twice if it's booked under the number of a truck that hasn't come,** whether that one
  is lost, larger or still on the road. Check each receipt's number against its delivery note.
- **A receipt of 0 for a lost truck lets a double booking stand in for it.** Give a lost truck no receipt.
- **A return that only the supplier booked can pass for a cancellation.** The returned goods then count as still
  here, and the truck as not coming. The write-off of another truck of that size can pass for one too. Check each
  warning of a cancellation, and book a return on both sides.
- **A `due` date counts even on a closed day.** Give a working day, or leave it blank.
- **A promise keeps its date even if it can no longer arrive in time,** so a part can be `covered` with only a
  warning. The reason may be the transit time, closed days, pickup days or `max_packs`. Read the warnings, and look
  for an express row in the plan.
- **A promise that was kept brings returned goods again,** until its date has passed. Ask for a new release after a
  return.
- **Nothing warns of a schedule that's old, or has lost its end.** A part keeps its old promises if the supplier's
  new release leaves it out, and it's `covered` once its demand has ended. A row whose `issued` is mistyped as a
  later day replaces its whole release. Check each part's latest `issued`, and the date that its schedule ends.
- **A wrong resets.csv may get no warning.** A reset that's listed but wasn't made inflates the next shipment, and one
  that's left out makes demand look met. Compare the report's Resets and Since columns with each side's records. If
  a part missed a reset for every part, give it its own row with an `amount` of 0.
- **A file that's cut off inside its last number is read as it stands,** so 220 can become 22. Check the last line of
  a file that you were sent.
- **A change can be missed on the days before a part's first row of demand,** since what had been received is taken
  as what was due there. That affects later releases too, until one has a row for those days. Give the first release
  a row on its day of issue.

### False alarms

- **A receipt with a mistyped number can make a part really short** until its truck is due. One that's under another
  truck's number stays in dispute. Correct the number on the receipt.
- **Reversing a receipt, and booking it again on a later day, takes the whole truck off the lower count.** The part
  can then be `disputed`, with a plan that orders the truck again. Correct the first receipt, or give the reversal
  and the new receipt the same date.
- **A double booking that was taken off comes back into doubt** if its shipment gets another receipt, even one that
  adds nothing, on or after the day that a truck in transit left. The part can be `disputed`, with a warning, until
  that truck has come. Remove the needless receipt, or the double booking and its correction.
- **A later or partial cancellation isn't recognized.** The truck is still in transit until it's due, and the blank row
  is read as a return. A shortage then shows too soon, and a real one may show as only `disputed`. Correct the
  shipment's own row, or remove both rows.
- **The express row mixes urgent packs with those that only lack room on a pickup,** and its Needed date is that of
  the first. To see which are urgent, run it again with `max_packs` blank.

## What's proved and what's tested

In short, the main rules of the shortages, the differences, the changes and the shipping plan are proved. That means
that the compiler has checked them for every possible history of a part. Turning the files into that history is only
tested, apart from a few single steps, and so is printing the answers. The two counts are proved to stay within
bounds, but their exact values are only tested.

### Proved for any history

**Shortages**

- First short is the first day on which more is required than will have come, by the lower count, and By is
  how much more. Really short is the first such day by the higher count, and is never sooner. With no date,
  no day is short, or there's no demand.
- What's required is the latest release's total, or before its first row, the backlog that it carries.
- A shipment that has no receipt and isn't past due is counted once, on its due date.
- A promise that hasn't been missed brings only what it adds to the total shipped. If the higher count and
  what's in transit come to more than that total, it brings only what it adds to them.
- A part is really short by any day that requires more than each of these: what's promised by then, what was
  shipped, and what was received plus what's in transit.

**The two counts**

- The lower count is never above what was received, or what was shipped less what's in transit.
- The higher count is never above the larger of those two, and never below either side's total less what's
  in transit.
- If the only differences are goods in transit, both counts are what was received.
- Goods that are missing from a shipment since the last agreement stay out of the lower count, and an
  unconfirmed receipt can't make up for them. There are two exceptions, and each is a guess that may be wrong:
  - What the supplier's blank rows take off beyond the manufacturer's can be read as a write-off.
  - A blank receipt can be read as the recount of a partly received shipment that had left by then.

**Differences and changes**

- The differences add up to the whole gap, and include every shipment since the last agreement that
  the sides count differently.
- Each change is inside its release's no-change period, and isn't zero.
- Up to each day of that period, a release's changes add up to how far it moved the running total. This is for
  the latest release, and any whose period still lasts. It leaves out the days on which that release, or the
  one before it, has no row or backlog yet.

**The shipping plan,** with any pack, `max_packs`, transit time, pickup days and calendar

- It's enough. If every row arrives by its Needed date, no day is short by the lower count, with each shipment in
  transit counted once, from its due date. A part with no demand has no rows.
- It's in time. Each `normal` row leaves on a working pickup day, from today on, and is due by its Needed date.
  They're in order, one a day. Only the first row can be `express`, and it's dated today.
- It has nothing to spare. Each row is whole packs, and no pack can be left out or leave later. Each later pickup is
  too late for it, or is full of packs that have left or can't leave later either. For an express row, today's
  pickup counts as later.
- It fits the trucks. No `normal` row has more than `max_packs`, and today's has no more than today's shipments leave
  room for. If the plan without the limit already fits, the limit changes no row's dates, Freight or Quantity.
- Needed, Really needed and the arithmetic of Not promised are as described above.

### Proved of single steps

What's passed to these steps, and what's done with their answers, is only tested.

- A reset takes off its stated amounts. With none, the count restarts from 0 with no piece gained or lost, and
  the backlog carries over. No other day takes anything off. This needs at most one reset a day for a side,
  which is tested.
- Each row gets back all that was reset before its date, or the day that it's counted on.
- No part that's loaded has two shipments with the same number, which the proofs above need.
- A promise is dated on its week's last working day, or on the first one after a week that has none.
- No agreement uses a double booking to settle a truck with no receipt. In all, such trucks are settled only up
  to what else could account for them: receipts with an unknown number or none, overcounts in a single receipt,
  and what the supplier's blank rows take off.
- No agreement settles a surplus that could be a truck in transit, which is one whose last receipt is from the
  day that the truck left, or later. The lower count leaves out at least the largest such surplus, up to what's
  in transit.
- Counting the schedules from the last agreement changes no day's balance.

### Only tested

- **Putting a history together** includes working out due dates, picking the supplier's latest release, finding the
  cancellations, leaving out rows from after today, and telling whether a date is a working day or a pickup day. It's
  also only tested that a release's totals don't depend on later deliveries.
- **The rest of choosing the last agreement** includes how many receipts a shipment has, and their dates.
- **The exact lower and higher counts** are where returns, the supplier's upward corrections and receipts that may be
  goods in transit are decided.
- **Of the differences,** tests check each one's reason, and the dates and amounts of blank rows and unknown receipts.
- **Of the changes,** they check the days that the proof leaves out, since what was due there has to be assumed.
- **Of the plan,** they check Supplier total, that resets change nothing else, and that Not promised is given the right
  promises.
- **Of the output,** they check the status, the exit code, the rest of the table of schedules, the printing and the
  warnings. That includes that there's a warning just when the pickups can't keep the promises.

The tests compare generated histories with a day-by-day model, which is in [src/model/](src/model). The histories
have miscounts, losses, corrections, returns, cancellations, double bookings, split receipts, wrong numbers, many
releases, `counted_on`, resets, packs, pickup days and full trucks. The lower count is also compared with what really
arrived in them. In test/size.sh, 2,000 parts with 250 shipments each take about 2 seconds and 350 MB, and a plan of
300,000 rows takes about a second.

### Checked on every run

The command checks as it runs that no schedule falls, that the books and releases are in order, and that no release
that's used is from after today. It also checks that the packs that stay on an overfull pickup are needed, and that
no number overflows.

To check all of this yourself, run `stet prove --thorough`, and then `stet test --thorough --scripts`.
