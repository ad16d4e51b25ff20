# Reviews

Each review describes the program as it was then. The three bugs below have since been fixed, as have the
first review's cases 1 and 3, and the second's case 3.

## 2027-01-08, after `max_packs` (f55b483)

### What was tried

All of it ran through the built program.

- 60,000 drawn parts against a separate model that ships a pack at a time, with truck limits, pickup days,
  shutdowns, miscounts, lost trucks and both sides' resets. Every column of the plan and both short dates
  matched. So did the changes of 10,000 more, with up to five releases, resets and `counted_on`.
- Odd numbers, names, dates and weeks, the 64-bit limits, other separators and encodings, repeated rows and
  columns, empty and cut files, links, a full disk, and output sent into the folder. Nothing panicked.
- 2,000 parts with two years of full trucks (half a million lines) took under a second, and a million rows
  of demand under 5 seconds.

### Bugs

Both are run with `--as-of 2027-01-08`, a Friday. Each has these receipts:

    receipts.csv   part,shipment,date,total
                   P,A,2026-12-04,100

**1. Today's pickup is filled again after its truck has left full.** A truck holds 50 pieces. The supplier
has shipped today's 50 as B, and the planner runs the plan again.

    parts.csv      part,since,transit_days,no_change_days,pack,max_packs
                   P,2026-09-01,3,10,10,5
    shipments.csv  part,shipment,date,total
                   P,A,2026-12-01,100
                   P,B,2027-01-08,150
    demand.csv     part,issued,date,total
                   P,2027-01-08,2027-01-11,200
    promises.csv   part,issued,week,total

- Right: the other 50 are `express`. There's one pickup a day, and no pickup is given more than `max_packs`
  (the ticket, and rule 12 of NOTES.md). README.md says that Ship on is a day "whose truck has room". Before
  B was entered, the plan was 50 `express` and 50 `normal`, both today.
- Seen: `--csv plan` has just `P,2027-01-08,normal,50,200,2027-01-11,2027-01-11,50`. That makes 10 packs on
  today's pickup. The express row is gone, and the next pickup is too late for Monday.
- The files don't say that B went on the pickup. The answer is right only if it went by express, which is
  the optimistic guess, and nothing says that it was made.

**2. A promise that can't arrive in time gets no warning, if closed days or pickup days are the reason.**

    parts.csv      part,since,transit_days,no_change_days
                   P,2026-09-01,3,10
    shipments.csv  part,shipment,date,total
                   P,A,2026-12-01,100
    demand.csv     part,issued,date,total
                   P,2027-01-08,2027-01-15,200
    promises.csv   part,issued,week,total
                   P,2027-01-04,2027-W02,200
    calendar.csv   day,working
                   2027-01-08,no
                   2027-01-11,no
                   2027-01-12,no

- Right: `covered`, with a warning. The 100 that are promised for 01-15 can't leave before 01-13, and so are
  due on 01-18. NOTES.md says that a promise that "can no longer arrive in time" keeps its date "with a
  warning", and README.md says so too. With `transit_days` of 8 and no calendar, that warning is given.
- Seen: `--csv summary` has `P,covered,,,,0,0,0,0,A`, with 0 warnings and exit code 0. The only sign is an
  express row in the plan.
- The same happens with no calendar, either with `pickup_days` of `thursday`, or with `transit_days` of 6
  and `--as-of 2027-01-09`. The plan's ticket left the warnings as they were, so the owner may prefer to
  change the two documents.

### For the owner to decide

These follow the written rules, but could hurt. Each was run. Unless it says otherwise, A's 100 have arrived.

1. **A part is `covered` by a promise that its trucks can't carry.** With 10 pieces to a truck, and 1,000
   more both required and promised by 01-22, there's no warning and the exit code is 0. The plan has 920
   by express.
2. **The express row mixes urgent packs with ones that only lack a truck.** With 50 to a truck, 10 short
   today and 2,890 more required by 03-01, it asks for 1,100 by express, Needed today. Only 10 are needed
   before March, and the row doesn't show that.
3. **A canceled truck is still counted as coming.** B's 100 leave on 01-07, and a blank row of the
   supplier's takes them off that day. Both totals are 100, with 100 required today and 200 by 01-21. The
   part is shown short today, with 100 by express. The shortage on 01-21 is only `disputed`, and Really
   needed is blank.
4. **A mistyped number makes a part really short until its truck is due.** B's 100 arrive early, and are
   booked as `b`. Both totals are 200, as required today, but the part is `short`, with 100 by express that
   are Really needed today. There's a warning.
5. **The known ways to hide a lost truck still give `covered`,** with no warning and exit code 0: a stray
   receipt of its size, a double booking with a return that both sides booked, and a truck in transit
   that's booked under its number. README.md names all three.
6. **The assumed opening can hide a change from a later release too,** where README.md's limits name only
   the first. Releases of 01-04 and 01-06 each have just 300 by 01-20. That of 01-08 adds a row for 100 by
   01-12, and no change is shown, since A's 100 are taken as what was due.
7. **A file that's cut inside its last number is read without a word.** If demand.csv's only total, 220,
   is cut to 22, the plan is empty and the exit code is 0. Its missing line break is the only sign.

## 2027-01-08, a second look at corrections and agreements (9c0f130)

The code is as it was, so the two bugs above are still open.

### What was tried

All of it ran through the built program.

- 100,000 drawn pairs of books with up to two mistakes or returns each, about half of them put right later.
  The last agreed shipment always matched a separate model of NOTES.md. Adding resets, with and without
  amounts, and shuffling the days changed no summary or difference. The lower count was above what had really
  arrived in 303, and each of those had two mistakes or returns, of kinds that README.md says can cancel out.
- Options in any order, odd folder names, time zones, a closed output, and names that look like CSV syntax,
  comments, headers or formulas. Nothing went wrong.
- A year of weekly releases for 2,000 parts (6 million rows) took 2.5 seconds and 1.7 GB. Tens of thousands of
  trucks in transit, 2,500 releases of one part, and 120 resets a side each took under a second.

Every case below is run with `--as-of 2027-01-08`, and has `P,2026-09-01,3,10` in parts.csv.

### Bugs

**1. A correction is taken as a return if its shipment gets another receipt on a later day.** B is booked
twice and that's taken off. Then the same happens again.

    shipments.csv  part,shipment,date,total
                   P,A,2026-12-01,100
                   P,B,2026-12-14,200
    receipts.csv   part,shipment,date,total
                   P,A,2026-12-04,100
                   P,B,2026-12-17,200
                   P,B,2026-12-18,300
                   P,,2026-12-21,200
                   P,B,2026-12-22,300
                   P,,2026-12-23,200
    demand.csv     part,issued,date,total
                   P,2027-01-08,2027-01-15,200
    promises.csv   part,issued,week,total

- Right: `covered`, with no plan and exit code 0, as it is without the last two receipts. NOTES.md says that
  what one side takes off "first undoes what it alone had counted by that day". Each blank row follows a
  surplus of just its size, both totals are 200, and nothing is in transit.
- Seen: `P,disputed,2027-01-15,100,,0,0,0,1,A`, and exit code 1. The plan orders 100 that aren't needed.
- One row that adds nothing, `P,B,2026-12-22,200`, in place of the last two gives the same wrong answer.
- So does reversing a miscount and booking it afresh. After A, take `P,B,2026-12-17,220`, `P,,2026-12-18,100`
  and `P,B,2026-12-21,200`. By NOTES.md, 20 are undone and 100 are a return, so it's short by 100. The program
  says 120, with Expected at -20. See also 2 below.
- It errs toward a shortage, and never hid one in these runs.

### For the owner to decide

These follow the written rules, but could hurt. Each was run. Unless it says otherwise, A's 100 have arrived.

1. **A truck in transit can count twice in more ways than README.md says.** Its limit names only a receipt
   under the number of a lost truck of the same size. But let B's 200 be lost, and C's 100, due on 01-11, arrive
   today and be booked as B. With 300 required by 01-15, the part is `covered`, with no warning and exit code 0,
   though only 200 have come and nothing else will. It's also `covered` if B has 100 and is due on 01-25. The
   files could mean that B came, so rules 1 and 4 of NOTES.md may promise too much.
2. **Reversing a receipt and booking it again on a later day loses the whole truck.** B's 100 are booked on
   12-17, taken off on 12-18 and booked again on 12-21. Both totals are 200, as required, but the part is
   `disputed` and the plan orders 100. A miscount that's reversed and booked again on one day is `covered`.
3. **A release that runs past the year end loses the backlog.** That of 12-21 requires 1,000 by 12-30, and
   100 by 01-15 with `counted_on` in 2027. 950 had come by the manufacturer's reset, and 100 since. The part is
   `covered`, with no warning. The 100 are added to the 950, which nobody knew on 12-21. If they were meant to
   follow the 1,000, it's short by 50, which shows only with a `schedule_amount`. The same files are refused
   on 12-30 for lack of an amount.
4. **A promise that was kept brings returned goods again.** B's 100 keep the promise of 200 by W02, issued on
   01-04. Both sides book their return today. With 200 required by 01-15, the part is `covered`, with no
   warning and exit code 0, though the supplier has promised nothing since. The plan's Not promised is 0.
5. **A receipt of 0 lets a double booking hide a lost truck.** A is booked twice, B's 100 are lost, and C's 100
   arrive. With 300 required, that's `disputed`. Record B as received with nothing, and it's `covered`, with
   no differences and no warning.
6. **A `due` date on a closed day counts.** B's 100 are due on 01-11, which calendar.csv closes, and are
   required that day. The part is `covered`. With `due` blank, it's `short`.
7. **A wrong resets.csv can hide a shortage, with no word about resets.** A's 1,000 have arrived. If the
   supplier's reset is listed but wasn't made for this part, a truck of 100 counts as 1,100 in transit. If the
   manufacturer's is left out, with 100 required by 01-12 and 1,200 by 06-12, First short is 06-12.
8. **Nothing warns of a schedule that's old, or has lost its end.** A part is `covered` by a promise of October
   that the supplier's latest release leaves out, and also when its demand ended on 12-04. If one row's
   `issued` is mistyped as a day later, it replaces its whole release, and 400 that are required after the
   no-change period vanish.
