# Notes

## Open questions about the spec

- Does a reset for every part need an amount if it's from before a part's `since`? By the ticket's words it
  does, for a row that was issued before it and is counted on `since`. But that's just how README.md says to
  enter an old release, the reset took nothing off that part, and an amount for it would be refused as before
  the agreed date. So once such a reset has passed, the row is accepted.
- Should a surplus that was booked before a truck in transit left be cleared of being that truck? It isn't if
  its shipment has any receipt since then, even one that adds nothing, as the rules on trucks in transit go by
  the last receipt. So a double booking that was taken off can leave a part `disputed`, with a warning, until
  that truck has come. That errs toward a shortage, and the ticket on corrections doesn't name those rules.

## Rules that must always hold

1. A shipment in transit is counted exactly once: not again as a promise, and not again as a receipt,
   even if it was booked wrongly before the totals last matched.
2. Resetting a running total never creates or removes demand.
3. A weekly promise is never counted before its week's last working day.
4. No part runs short before the date that I'm shown, and a disputed count never hides a shortage.
5. Every piece of the gap between the two totals is explained, once.
6. I see every change to demand inside the no-change period, and none that didn't happen.
7. Since the last agreement, an unconfirmed receipt never makes up for goods that are missing elsewhere.
8. A double booking that the manufacturer hasn't taken off never makes up for a truck with no receipt,
   however many good shipments follow.
9. If every row of the shipping plan arrives by its Needed date, no day is short by the lower count, and
   every `normal` row is due by then.
10. The plan never asks for a pack more, or a departure sooner, than that takes within `max_packs`.
    It counts goods in transit exactly once.
11. Resetting either side's running total changes nothing in the plan but Supplier total.
12. The plan never fills a pickup past the part's `max_packs`, counting what has left today.
13. A part with no limit, or with one that no pickup exceeds, has the plan that it would have without the
    column.
14. If the forecast counts on promises that the pickups can't keep, I'm warned.
15. A release's totals never depend on what's delivered after it was issued.

## Other rules

- The sides agree at a shipment if they counted it alike, nothing before it is in transit, and their
  totals match with the receipts put in the supplier's order. No shipment before it may have both a
  surplus and a receipt that was booked after this one's. So booking an old shipment again moves the
  last agreement back to before it. Whatever came before an agreement is settled.
- They don't agree at a shipment if, between their previous agreement and it, some shipment has no
  receipt, and those received more than once have more excess in all than the manufacturer's blank rows
  took off there. A blank row that adds isn't set against one that takes off.
- Nor do they agree at a shipment if any line before it has more received than shipped, and a receipt
  dated on or after the day that a shipment now in transit left. That includes blank rows and unknown
  numbers.
- Receipts with the same shipment number are added up. What's missing from a partly received shipment
  is a counting disagreement, and isn't in transit.
- A shipment with no `due` date is due `transit_days` calendar days after it left, or on the next
  working day. It's in transit through that day. After it, one with no receipt is overdue, which is a
  counting disagreement, until someone gives it a new due date.
- A receipt is matched by its number alone, even if it's dated before its shipment left.
- After the other warnings comes one for each shipment that's listed as overdue. Then comes one for each
  shipment, agreed or not, that isn't past its due date and has any receipt dated before it left. Both
  are in the supplier's order. Last, in that order too, comes one for each canceled shipment that isn't past
  its due date.
- Only rows up to the day of the report decide whether a shipment is canceled. Its number still can't be used
  again.
- A receipt that the supplier's books don't confirm isn't in the lower count. If it came after a shipment
  in transit had left, it may be that shipment, so up to the quantity in transit no correction confirms
  it, and it isn't in the higher count either.
- A blank row doesn't undo a double booking that may be a truck in transit. It may be a return, so both
  come off the lower count. A part can then be `disputed` with nothing under Disputed.
- A blank row doesn't say what it's for, so the next two rules guess.
- A blank row that adds to a total is in the lower count as far as the other side counts those pieces
  too: in a blank row of its own, in a miscounted shipment that had left by then, or in an earlier
  receipt with an unknown number. It never confirms a shipment that has no receipt, or the excess of one
  that was received more than once. What both sides add in blank rows counts once.
- What both sides take off in blank rows is one return, and comes off the lower count once. What only
  one takes off first undoes what it alone had counted by that day, and the rest is a return. A shipment's
  surplus is counted from the day of each receipt that adds to it.
- Returns can take a total below 0. Only a shipment or a promise brings those pieces back.
- A delivery covers the demand of the day on which it arrives. A backlog is a shortage today.
- Stock and safety stock aren't read. The manufacturer's required totals are taken to allow for them.
- A week runs from Monday to Sunday, whichever days are worked. A Sunday names the week that it ends.
- A promise is for arrival, so no transit time is added to it. Only the supplier's latest release
  counts. A promise that was missed comes with the next one, or never if there's none.
- A promise keeps its date even if it's unshipped and can no longer arrive in time, with one warning. That
  names the last such promise that's less than `transit_days` off. With none, it names the first by which
  more is unshipped than the pickups from today on can bring, by the plan's pickup days, due dates and room.
- A reset takes the same amount off a side's schedule as off its deliveries, so a backlog carries over,
  unless it has a `schedule_amount`. With no amount, it restarts even a total that's below 0.
- For the higher count, whatever it includes is taken as shipped, so no promise brings it again.
- A release replaces the one before it from the day after its issue, or from its first row if that's
  earlier. What was already due stays due, up to the new release's first total.
- Nothing is known to be due before the first row of a part's first release. When the next release is
  compared with it, what had been received is taken as what was due there, up to any later total. So
  demand that's pulled forward isn't a change if those goods had come, and an old backlog is one when
  it's first stated.
- The no-change period runs through `no_change_days` calendar days after a release's issue. A change is
  shown while its release is the latest, or its period lasts. A change to the backlog is dated on the
  day of issue.
- Shipments, receipts and releases from after the day of the report are left out, with a warning. Rows
  may be in any order, except that one day's shipments or receipts must be in the order of booking.
- A part with no demand has the status `no demand`. Neither that nor a warning changes the exit code.
- One bad row stops the whole run, with its file and line. That includes an unknown part or column, a
  shipment number that the supplier uses twice for a part, and a total that falls with no reset.
- A reset with a negative `amount` or `schedule_amount` is a bad row.
- So is a row of demand or promises whose `counted_on`, or with none its `issued`, is before the part's
  `since`, even in a release that has been replaced, or is from after the day of the report.
- So is a row of demand or promises whose side has a reset with neither amount, on or after its `issued` and
  before its `counted_on`. That includes replaced releases, but not those from after the day of the report.
- In `pickup_days`, a weekday may be repeated, and so may the spaces. A tab between names is a bad row.
- Pickup days that are never worked aren't a bad row. All of that part's plan is then `express`.
- The plan's own `express` row takes no room on today's pickup. A blank row neither takes room nor frees any.
- The plan's Supplier total starts from the supplier's own total, with any disputed or overdue pieces.
  Only a reset's `amount` counts there, so one with just a `schedule_amount` restarts it from 0. An
  amount that's more than the total takes it below 0.
- An optional file is skipped only if the folder has nothing of that name, even with capitals.
- A total, a `pack` or a `max_packs` has to fit in 64 bits, and a number of days is at most 65,535.
