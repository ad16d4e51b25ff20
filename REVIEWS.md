# Reviews

## 2027-01-08, after `max_packs` (f55b483)

### What was tried

All of it ran through the built program.

- 60,000 drawn parts against a separate model that ships a pack at a time, with truck limits, pickup days,
  shutdowns, miscounts, lost trucks and both sides' resets. Every column of the plan and both short dates
  matched. So did the changes of 10,000 more, with up to five releases, resets and `counted_on`.
- Odd numbers, names, dates and weeks, the 64-bit limits, other separators and encodings, repeated rows and
  columns, empty and cut files, links, a full disk, and output sent into the folder. Nothing panicked.
- 2,000 parts with two years of full trucks (half a million lines) took under a second, and a million rows
  of demand under 5 seconds.

### Bugs

Both are run with `--as-of 2027-01-08`, a Friday. Each has these receipts:

    receipts.csv   part,shipment,date,total
                   P,A,2026-12-04,100

**1. Today's pickup is filled again after its truck has left full.** A truck holds 50 pieces. The supplier
has shipped today's 50 as B, and the planner runs the plan again.

    parts.csv      part,since,transit_days,no_change_days,pack,max_packs
                   P,2026-09-01,3,10,10,5
    shipments.csv  part,shipment,date,total
                   P,A,2026-12-01,100
                   P,B,2027-01-08,150
    demand.csv     part,issued,date,total
                   P,2027-01-08,2027-01-11,200
    promises.csv   part,issued,week,total

- Right: the other 50 are `express`. There's one pickup a day, and no pickup is given more than `max_packs`
  (the ticket, and rule 12 of NOTES.md). README.md says that Ship on is a day "whose truck has room". Before
  B was entered, the plan was 50 `express` and 50 `normal`, both today.
- Seen: `--csv plan` has just `P,2027-01-08,normal,50,200,2027-01-11,2027-01-11,50`. That makes 10 packs on
  today's pickup. The express row is gone, and the next pickup is too late for Monday.
- The files don't say that B went on the pickup. The answer is right only if it went by express, which is
  the optimistic guess, and nothing says that it was made.

**2. A promise that can't arrive in time gets no warning, if closed days or pickup days are the reason.**

    parts.csv      part,since,transit_days,no_change_days
                   P,2026-09-01,3,10
    shipments.csv  part,shipment,date,total
                   P,A,2026-12-01,100
    demand.csv     part,issued,date,total
                   P,2027-01-08,2027-01-15,200
    promises.csv   part,issued,week,total
                   P,2027-01-04,2027-W02,200
    calendar.csv   day,working
                   2027-01-08,no
                   2027-01-11,no
                   2027-01-12,no

- Right: `covered`, with a warning. The 100 that are promised for 01-15 can't leave before 01-13, and so are
  due on 01-18. NOTES.md says that a promise that "can no longer arrive in time" keeps its date "with a
  warning", and README.md says so too. With `transit_days` of 8 and no calendar, that warning is given.
- Seen: `--csv summary` has `P,covered,,,,0,0,0,0,A`, with 0 warnings and exit code 0. The only sign is an
  express row in the plan.
- The same happens with no calendar, either with `pickup_days` of `thursday`, or with `transit_days` of 6
  and `--as-of 2027-01-09`. The plan's ticket left the warnings as they were, so the owner may prefer to
  change the two documents.

### For the owner to decide

These follow the written rules, but could hurt. Each was run. Unless it says otherwise, A's 100 have arrived.

1. **A part is `covered` by a promise that its trucks can't carry.** With 10 pieces to a truck, and 1,000
   more both required and promised by 01-22, there's no warning and the exit code is 0. The plan has 920
   by express.
2. **The express row mixes urgent packs with ones that only lack a truck.** With 50 to a truck, 10 short
   today and 2,890 more required by 03-01, it asks for 1,100 by express, Needed today. Only 10 are needed
   before March, and the row doesn't show that.
3. **A canceled truck is still counted as coming.** B's 100 leave on 01-07, and a blank row of the
   supplier's takes them off that day. Both totals are 100, with 100 required today and 200 by 01-21. The
   part is shown short today, with 100 by express. The shortage on 01-21 is only `disputed`, and Really
   needed is blank.
4. **A mistyped number makes a part really short until its truck is due.** B's 100 arrive early, and are
   booked as `b`. Both totals are 200, as required today, but the part is `short`, with 100 by express that
   are Really needed today. There's a warning.
5. **The known ways to hide a lost truck still give `covered`,** with no warning and exit code 0: a stray
   receipt of its size, a double booking with a return that both sides booked, and a truck in transit
   that's booked under its number. README.md names all three.
6. **The assumed opening can hide a change from a later release too,** where README.md's limits name only
   the first. Releases of 01-04 and 01-06 each have just 300 by 01-20. That of 01-08 adds a row for 100 by
   01-12, and no change is shown, since A's 100 are taken as what was due.
7. **A file that's cut inside its last number is read without a word.** If demand.csv's only total, 220,
   is cut to 22, the plan is empty and the exit code is 0. Its missing line break is the only sign.
