# Notes

## Open questions about the spec

1. **Is a shipment that is past its due date still in transit?** We say no. It may be lost, so it is
   listed as overdue and treated as a counting disagreement, until someone gives it a new due date.
2. **Can a promise arrive on its last working day if it hasn't been shipped, and the journey takes
   longer than the time that's left?** The spec says to assume so, and also that no optimistic guess
   may hide a shortage. We keep the date that the spec gives, and warn about that promise.
3. **What does a reset take off a schedule?** Unless told otherwise, the same amount that it takes
   off that side's deliveries, so a backlog carries into the new year. A side that restarts its
   schedule from zero on its own has to say what it took off.
4. **When does the no-change period start?** We count it from the day that each new schedule is
   issued, and not from the day of the report.

## Rules that must always hold

1. A shipment in transit is counted exactly once: not again as a promise, and not again as a receipt.
2. Resetting a running total never creates or removes demand.
3. A weekly promise is never counted before its week's last working day.
4. No part runs short before the date that I'm shown, and a disputed count never hides a shortage.
5. Every piece of the gap between the two totals is explained, once.
6. I see every change to demand inside the no-change period, and none that didn't happen.
