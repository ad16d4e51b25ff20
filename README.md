# Running Totals Out of Step

`reconcile` compares a manufacturer's and a supplier's cumulative delivery schedules. For each part,
it undoes both sides' year-end resets, finds the last shipment on which they agreed, explains the gap
since then, and rebases both schedules on that shipment. It shows the first date that the part runs
short, and any demand that was changed inside the no-change period.

## Running it

Build it with `stet build`, which writes tmp/main. Then:

    tmp/main example --as-of 2027-01-08
    tmp/main example --as-of 2027-01-08 --part BRACKET --csv schedules

The report begins with a summary, and goes on to explain each part ([all of it](test/example.out)):

    Part     Status    First short  By  Really short  In transit  Disputed  Changes  Warnings  Last agreed
    BRACKET  short     2027-01-14   20  2027-01-19           400        20        1         0  B-102
    HINGE    disputed  2027-01-18   30                         0        50        0         1  H-301
    CLIP     covered                                        1000         0        0         0  C-201

- **First short** goes by the lower count of what has arrived, wherever the two books disagree.
- **Really short** is the first date that's short even if the higher count is right. A part with no
  such date is only `disputed`, so a recount may be all that it needs.
- **Disputed** is the gap that goods in transit don't explain. It's positive if the supplier counts more.

`--as-of` defaults to today, and `--part` can be repeated. `--csv` prints one table for a spreadsheet:
`summary`, `differences`, `changes`, `schedules` or `warnings`. The exit code is 1 if a part runs short
or its demand changed inside the period, 2 for bad input, 3 if output was lost, and otherwise 0.

## The files

The folder holds UTF-8 CSV files, as in [example/](example). Dates are like 2027-01-08, and every
`total` is a running total in whole pieces, just as that side wrote it. Brackets mark what's optional.

| File | Columns | A row is |
|-|-|-|
| parts.csv | part, since, transit_days, no_change_days | the terms. Both totals were 0 as the day `since` began |
| shipments.csv | part, shipment, date, total, [due] | the supplier's total after a shipment |
| receipts.csv | part, shipment, date, total | the manufacturer's total after receiving one |
| demand.csv | part, issued, date, total, [counted_on] | what the manufacturer requires by a day |
| promises.csv | part, issued, week, total, [counted_on] | what the supplier promises by a week, such as 2027-W02 or any date in it |
| [resets.csv] | side, date, [part], [amount], [schedule_amount] | a reset by the `supplier` or `manufacturer`, at the end of that day |
| [calendar.csv] | day, working | a date or a weekday, such as `saturday`, and `yes` or `no`. The default is Monday to Friday |

- A row with a blank `shipment` is a correction, a return or a balance brought forward.
- A part's rows with the same `issued` date are one release. Keep the earlier releases in demand.csv,
  since changes are found by comparing each with the one before.
- A reset with no `part` is for every part. With no `amount`, that side's shipments or receipts restart
  from zero. Its schedule loses the same amount, unless `schedule_amount` gives another.
- A release's totals are in the count that was in use when it was issued, even past a year end. For a
  row that isn't, put a date from the year that it counts in under `counted_on`.

## What's proved and what's tested

Proved of the calculations, whatever they're given. What's passed from one to the next is only tested.

- The differences that are listed add up to the whole gap between shipped and received.
- What's counted as in transit adds up to exactly the shipments that have no receipt and aren't past
  due. This needs distinct shipment numbers, which is checked as the file is read.
- The forecast behind First short never counts on more than the supplier has shipped or has promised by
  that day, so goods in transit can't count again as a promise. Nor does it take more to have arrived
  than either book says.
- A total converts to the same quantity after a reset as it did before. Working out a reset's amount,
  and choosing which count a row is in, are only tested.
- A promise is dated on its week's last working day, or on the first one after a week that has none.
  Reading the calendar and telling a date's weekday are only tested.
- Given the demand and the forecast, the date found is short by the amount given, and no day from today
  until then is. With no date, no day is. First short is never later than Really short.
- Given two schedules, the changes listed inside a period add up, on each of its days, to how far the
  running total moved, and none is zero. Choosing the two schedules and the period is only tested.

Only tested: reading the files, choosing the last agreed shipment, the reason for each difference, the
two counts of what has arrived (including receipts that may be goods in transit), the warnings, the
rebased table and the report. Generated histories, with and without resets, are compared with a
day-by-day model. 2,000 parts with 250 shipments each take about 2 seconds and 350 MB.

Checked as it runs: no schedule falls, and no number overflows.
