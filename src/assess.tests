// Makes up what happened to a part, writes it down as the two sides would, and compares the program
// with a day-by-day model. The model works in plain quantities, and calls nothing of the program's.

import random
import time
import ./export { Export }
import ./helpers { Rows }
import ./history { AnyDay, History, Line, PastDay, Pieces, today, total }

const last_day = 55

// What a reset takes off: the closing total, one stated amount, or one each for books and schedule.
type Style = closing | stated(Pieces) | separate(Pieces, Pieces)
type YearEnd { day: PastDay, style: Style }

type Story {
  history: History,
  first_issued: PastDay,
  first_needs: List<(AnyDay, Pieces)>,
  issued: PastDay,
  needs: List<(AnyDay, Pieces)>,
  promised_on: PastDay,
  promises: [Pieces; 6],
}

fn date(day: Int) -> time.Date {
  time.Date { year: 2026, month: 12, day: 21 }.plus_days(day) else panic("it's a near day")
}

fn name(number: Int?) -> Text { number.map(known => "S{known}") else "" }

fn due_by(needs: [(AnyDay, Pieces)], day: Int) -> Int {
  needs.sum(((needed, pieces)) => if needed <= day { Int(pieces) } else { 0 })
}

// Writing it down

// One side's files. `taken` says how much its resets had taken off its schedule by each day.
type Written { book: Text = "", resets: Text = "", taken: List<Int> = [] }

fn write_side(side: Str, lines: [Line], year_ends: [YearEnd]) -> Written {
  var written = Written {}, running = 0, taken = 0
  for day in 0..=today {
    written.taken.push(taken)
    for line in lines {
      if line.day != day { continue }
      running += line.pieces
      due = if line.states_due {
        ",{date(line.due)}"
      } else if side == "supplier" {
        ","
      } else {
        ""
      }

      written.book.add("P,{name(line.number)},{date(day)},{running}{due}\n")
    }

    year_end = year_ends.first_where(each => each.day == day) else continue
    (cells, off_book, off_schedule): (Text, Int, Int) = match year_end.style {
      :closing => (",,", running, running)
      :stated(amount) => ("P,{amount},", amount, amount)
      :separate(book, schedule) => ("P,{book},{schedule}", book, schedule)
    }

    written.resets.add("{side},{date(day)},{cells}\n")
    running -= off_book
    taken += off_schedule
  }

  written
}

fn write_release(issued: Int, needs: [(AnyDay, Pieces)], taken: Int) -> Text {
  var text = ""
  for day in issued..42 {
    if day == issued or needs.any(need => need.0 == day) {
      text.add("P,{date(issued)},{date(day)},{due_by(needs, day) - taken},\n")
    }
  }

  text
}

fn Story.written(self, supplier_ends: [YearEnd] = [], manufacturer_ends: [YearEnd] = []) -> Rows {
  books = @history.books()
  supplier = write_side("supplier", books.sent, supplier_ends)
  manufacturer = write_side("manufacturer", books.received, manufacturer_ends)
  var rows = Rows {
    shipments: supplier.book,
    receipts: manufacturer.book,
    demand: write_release(@issued, @needs, manufacturer.taken[@issued]),
    resets: supplier.resets + manufacturer.resets,
  }

  if @first_issued < @issued {
    rows.demand.add(write_release(@first_issued, @first_needs, manufacturer.taken[@first_issued]))
  }

  for week in 0..6 {
    promised = @promised_through(week) - supplier.taken[@promised_on]
    rows.promises.add("P,{date(@promised_on)},{date(week * 7)},{promised},\n")
  }

  for day in Set.of(@history.holidays) { rows.calendar.add("{date(day)},no\n") }
  rows
}

// The model

fn Story.promised_through(self, week: Int) -> Int {
  @promises[..week + 1].sum(pieces => Int(pieces))
}

fn Story.promise_day(self, week: Int) -> Int {
  var last: Int? = none
  for day in week * 7..week * 7 + 7 {
    if @history.works_on(day) { last = day }
  }

  last else @history.next_working_day(week * 7)
}

// What comes on each day: the trucks on the road, and what each promise adds to those before it.
fn Story.arrivals(self) -> List<Int> {
  books = @history.books()
  var arrivals = List.filled(last_day + 1, 0), covered = total(books.sent)
  for truck in books.moving() { arrivals[truck.due] += truck.pieces }

  for week in 0..6 {
    if @promise_day(week) >= today and @promised_through(week) > covered {
      arrivals[@promise_day(week)] += @promised_through(week) - covered
      covered = @promised_through(week)
    }
  }

  arrivals
}

fn Story.runs_short(self, arrived: Int) -> Shortage? {
  arrivals = @arrivals()
  for day in today..=last_day {
    missing = due_by(@needs, day) - arrived - arrivals[..day + 1].sum()
    if missing > 0 {
      return Shortage { day: date(day).day_number(), quantity: missing }
    }
  }

  none
}

fn Story.changes(self) -> List<(Day, Quantity)> {
  var changes = List<(Day, Quantity)>()
  if @first_issued >= @issued { return changes }

  for day in @issued..=@issued + 7 {
    before = if day == @issued { -1 } else { day - 1 }
    change = due_by(@needs, day)
      - due_by(@needs, before)
      - (due_by(@first_needs, day) - due_by(@first_needs, before))
    if change != 0 { changes.push((date(day).day_number(), change)) }
  }

  changes
}

fn expect_books_match(found: Assessment, past: History) {
  books = past.books()
  settled = books.sent[..books.settled()]
  expect found.books.agreement?.shipment.number == settled.last().map(line => name(line.number))
  expect found.books.agreed_total() == total(settled)

  listed = found.books.differences.map(each => {
    "{each.number else ""} {each.day} {each.gap()} {each.status(found.today).label}"
  })

  modeled = books.differences().map(each => {
    "{name(each.number)} {date(each.day).day_number()} {each.gap} {each.reason}"
  })

  expect listed.sorted() == modeled.sorted()
  expect found.in_transit() == total(books.moving())
  expect found.disputed() == books.differences().sum(each => each.gap) - total(books.moving())

  (lower, higher) = books.counts()
  expect found.supply.surely_arrived == lower
  expect found.supply.maybe_arrived == higher
}

fn assess_books(past: History) -> Assessment {
  books = past.books()
  Rows {
    shipments: write_side("supplier", books.sent, []).book,
    receipts: write_side("manufacturer", books.received, []).book,
  }.assessment()
}

test "busy books are reconciled as the model says" (seed: u64) {
  var rng = random.new(seed)
  for _ in 0..20 {
    past = history.busy(edit rng)
    expect_books_match(assess_books(past), past)
  }
}

test "the program agrees with the model, whatever the resets" (
  story: Story,
  supplier_ends: List<YearEnd>,
  manufacturer_ends: List<YearEnd>,
) {
  found = story.written(supplier_ends, manufacturer_ends).assessment()
  (lower, higher) = story.history.books().counts()
  expect_books_match(found, story.history)
  expect found.shortage == story.runs_short(lower)
  expect found.real_shortage == story.runs_short(higher)
  expect found.demand.changes.map(change => (change.day, change.quantity)) == story.changes()
}

test "resets change nothing in any exported table" (
  story: Story,
  supplier_ends: List<YearEnd>,
  manufacturer_ends: List<YearEnd>,
) {
  plain = [story.written().assessment()]
  reset = [story.written(supplier_ends, manufacturer_ends).assessment()]
  for choice in Export.all {
    expect export.as_csv(choice, reset) == export.as_csv(choice, plain)
  }
}

test "returns that take a total below 0 are neither a promise nor demand" {
  rows = Rows { shipments: each("", "P,,2026-12-01,-30,"), receipts: "P,,2026-12-01,-30" }
  expect rows.assessment().verdict() == :no_demand
  expect Rows { ..rows, demand: "P,2027-01-04,2027-01-08,10," }.assessment().shortage?.quantity
    == 40
}
