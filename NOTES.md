# Notes

## Rules that must always hold

1. A shipment in transit is counted exactly once, in the forecast and in the plan: not again as a promise, and not
   again as a receipt, even if it was booked wrongly before the totals last matched.
   [README.md's limits](README.md#limits) name the wrong bookings that the files don't reveal.
2. Resetting a running total never creates or removes demand, and changes nothing in the shipping plan but
   Supplier total. A release's totals never depend on what's delivered after it was issued.
3. A weekly promise is never counted before its week's last working day. If the forecast counts on promises
   that the pickups can't keep, I'm warned.
4. No part runs short before the date that I'm shown, and a disputed count never hides a shortage.
   [README.md's limits](README.md#limits) name the cases in which the files can still hide one.
5. Every piece of the gap between the two totals is explained, once.
6. I see every change to demand inside the no-change period, and none that didn't happen.
7. Since the last agreement, an unconfirmed receipt never makes up for goods that are missing elsewhere. A double
   booking that the manufacturer hasn't taken off never makes up for a truck with no receipt, however many good
   shipments follow.
8. If every row of the shipping plan arrives by its Needed date, no day is short by the lower count, and every
   `normal` row is due by then. No pickup is filled past `max_packs`, counting what has left today. The plan
   never asks for a pack more, or a departure sooner, than that takes, so a limit changes only a plan that
   exceeds it.

## Other rules

### Shipments and receipts

- A receipt is matched by its number alone, even if it's dated before its shipment left. Receipts with the same
  number are added up. What's missing from a partly received shipment is a counting disagreement, and isn't in
  transit.
- A shipment with no `due` date is due `transit_days` calendar days after it left, or on the next working day.
  After that, one with no receipt is overdue, which is a counting disagreement, until someone gives it a new
  due date.
- Only rows up to the day of the report decide whether a shipment is canceled. Its number still can't be used
  again.

### Agreements

The totals are compared with the receipts put in the supplier's order. Even where they match, any of these four
objections rules out an agreement at a shipment:

- A shipment before it is in transit.
- A line before it has more received than shipped, and a receipt dated on or after the day that a shipment now in
  transit left. That includes blank rows and unknown numbers.
- A shipment before it has both a surplus and a receipt that was booked after this one's. So booking an old
  shipment again moves the last agreement back to before it.
- Between the previous agreement and it, some shipment has no receipt, and those received more than once have
  more excess in all than the manufacturer's blank rows took off there. A blank row that adds isn't set against
  one that takes off.

### The lower and higher counts

- A surplus may be a shipment in transit if its line has any receipt from the day that shipment left, or later,
  even a receipt that adds nothing. Up to the quantity in transit, such a surplus is in neither count, and no
  correction confirms it.
- A blank row doesn't undo such a surplus. It may be a return, so both come off the lower count. A part can then
  be `disputed` with nothing under Disputed, until the shipment has come.
- A blank row that adds to a total is in the lower count as far as the other side counts those pieces
  too: in a blank row of its own, in a miscounted shipment that had left by then, or in an earlier
  receipt with an unknown number. It never confirms a shipment that has no receipt, or the excess of one
  that was received more than once. What both sides add in blank rows counts once.
- What both sides take off in blank rows is one return, and comes off the lower count once. What only
  one takes off first undoes what it alone had counted by that day, and the rest is a return. A shipment's
  surplus is counted from the day of each receipt that adds to it.
- Returns can take a total below 0. Only a shipment or a promise brings those pieces back.
- Whatever the higher count includes is taken as shipped, so no promise brings it again.

### Demand and promises

- A delivery covers the demand of the day on which it arrives. A backlog is a shortage today.
- Stock and safety stock aren't read. The manufacturer's required totals are taken to allow for them.
- A release replaces the one before it from the day after its issue, or from its first row if that's
  earlier. What was already due stays due, up to the new release's first total.
- Nothing is known to be due before the first row of a part's first release. When the next release is
  compared with it, what had been received is taken as what was due there, up to any later total. So
  demand that's pulled forward isn't a change if those goods had come, and an old backlog is one when
  it's first stated.
- The no-change period runs through `no_change_days` calendar days after a release's issue. A change is
  shown while its release is the latest, or its period lasts. A change to the backlog is dated on the
  day of issue.
- A week runs from Monday to Sunday, whichever days are worked. A Sunday names the week that it ends.
- A promise is for arrival, so no transit time is added to it. Only the supplier's latest release
  counts. A promise that was missed comes with the next one, or never if there's none.

### The shipping plan

- Pickup days that are never worked aren't a bad row. All of that part's plan is then `express`.
- The plan's own `express` row takes no room on today's pickup. A blank row neither takes room nor frees any.
- Supplier total starts from the supplier's own total, with any disputed or overdue pieces. Only a reset's
  `amount` counts there, so one with just a `schedule_amount` restarts it from 0. An amount that's more than the
  total takes it below 0.

### Warnings

- Unshipped promises that can't arrive in time get one warning. It names the last one that's less than
  `transit_days` off. With none, it names the first by which more is unshipped than the pickups from today on can
  bring, by the plan's pickup days, due dates and room.
- The warnings about single shipments come last, in three groups, each in the supplier's order. First are those
  listed as overdue. Then come those, agreed or not, that aren't past due and have any receipt dated before they
  left. Last are the canceled ones that aren't past due.

### Reading the files

- Shipments, receipts and releases from after the day of the report are left out, with a warning. Rows
  may be in any order, except that one day's shipments or receipts must be in the order of booking.
- A reset with no amount restarts even a total that's below 0.
- One bad row stops the whole run, with its file and line. That includes an unknown part or column, a
  shipment number that the supplier uses twice for a part, and a total that falls with no reset.
- A row of demand or promises that's counted before `since` is refused even in a release that has been replaced,
  or is from after the day of the report.
- A row of demand or promises needs an amount from each of its side's resets that's on or after its `issued` and
  before its `counted_on`, unless its release is from after the day of the report. A past reset for every part
  needs none if it's from before the part's `since`, as it took nothing off that part.
- In `pickup_days`, a weekday may be repeated, and so may the spaces. A tab between names is a bad row.
- An optional file is skipped only if the folder has nothing of that name, even with capitals.
- A total, a `pack` or a `max_packs` has to fit in 64 bits, and a number of days is at most 65,535.
