// Makes up what happened to a part, writes it down as the two sides would, and compares the program
// with a day-by-day model. The model works in plain quantities, and calls nothing of the program's.

import time
import ./export { Export }
import ./helpers { Rows }

// Days are counted from Monday 2026-12-21, so day 18 is the day of the report, 2027-01-08.
const today = 18
const last_day = 55

type PastDay = Int where 0 <= it <= today
type AnyDay = Int where 0 <= it < 42
type Pieces = Int where 0 <= it <= 9
type Delay = Int where 0 <= it <= 6

type Fate = intact | miscounted(Pieces) | lost
type Truck { left: PastDay, pieces: Pieces, delay: Delay, fate: Fate }

// What a reset takes off: the closing total, one stated amount, or one each for books and schedule.
type Style = closing | stated(Pieces) | separate(Pieces, Pieces)
type YearEnd { day: PastDay, style: Style }

type Story {
  trucks: List<Truck>,
  first_issued: PastDay,
  first_needs: List<(AnyDay, Pieces)>,
  issued: PastDay,
  needs: List<(AnyDay, Pieces)>,
  promised_on: PastDay,
  promises: [Pieces; 6],
  holidays: List<AnyDay>,
}

fn date(day: Int) -> time.Date {
  time.Date { year: 2026, month: 12, day: 21 }.plus_days(day) else panic("it's a near day")
}

fn Truck.has_arrived(self) -> Bool { @fate is not :lost and @left + @delay <= today }

fn Truck.counted(self) -> Int {
  if not @has_arrived() { return 0 }
  if @fate is :miscounted(pieces) { pieces } else { @pieces }
}

fn Story.in_order(self) -> List<Truck> { @trucks.sorted_by(truck => truck.left) }

fn due_by(needs: [(AnyDay, Pieces)], day: Int) -> Int {
  needs.sum(((needed, pieces)) => if needed <= day { Int(pieces) } else { 0 })
}

// Writing it down

// A line of one side's books, with the quantity that it adds.
type Entry { number: Int, day: Int, pieces: Int }

// One side's files. `taken` says how much its resets had taken off its schedule by each day.
type Written { book: Text = "", resets: Text = "", taken: List<Int> = [] }

fn write_side(side: Str, entries: [Entry], year_ends: [YearEnd], line_end: Str) -> Written {
  var written = Written {}, total = 0, taken = 0
  for day in 0..=today {
    written.taken.push(taken)
    for entry in entries {
      if entry.day != day { continue }
      total += entry.pieces
      written.book.add("P,S{entry.number},{date(day)},{total}{line_end}\n")
    }

    year_end = year_ends.first_where(each => each.day == day) else continue
    (cells, off_book, off_schedule): (Text, Int, Int) = match year_end.style {
      :closing => (",,", total, total)
      :stated(amount) => ("P,{amount},", amount, amount)
      :separate(book, schedule) => ("P,{book},{schedule}", book, schedule)
    }

    written.resets.add("{side},{date(day)},{cells}\n")
    total -= off_book
    taken += off_schedule
  }

  written
}

fn write_release(issued: Int, needs: [(AnyDay, Pieces)], taken: Int) -> Text {
  var text = ""
  for day in issued..42 {
    if day == issued or needs.any(need => need.0 == day) {
      text.add("P,{date(issued)},{date(day)},{due_by(needs, day) - taken},\n")
    }
  }

  text
}

fn Story.written(self, supplier_ends: [YearEnd] = [], manufacturer_ends: [YearEnd] = []) -> Rows {
  var sent = List<Entry>(), received = List<Entry>()
  for number, truck in @in_order() {
    sent.push(Entry { number, day: truck.left, pieces: truck.pieces })
    if truck.has_arrived() {
      received.push(Entry { number, day: truck.left + truck.delay, pieces: truck.counted() })
    }
  }

  supplier = write_side("supplier", sent, supplier_ends, ",")
  manufacturer = write_side("manufacturer", received, manufacturer_ends, "")
  var rows = Rows {
    shipments: supplier.book,
    receipts: manufacturer.book,
    demand: write_release(@issued, @needs, manufacturer.taken[@issued]),
    resets: supplier.resets + manufacturer.resets,
  }

  if @first_issued < @issued {
    rows.demand.add(write_release(@first_issued, @first_needs, manufacturer.taken[@first_issued]))
  }

  for week in 0..6 {
    total = @promised_through(week) - supplier.taken[@promised_on]
    rows.promises.add("P,{date(@promised_on)},{date(week * 7)},{total},\n")
  }

  for day in Set.of(@holidays) { rows.calendar.add("{date(day)},no\n") }
  rows
}

// The model

fn Story.promised_through(self, week: Int) -> Int {
  @promises[..week + 1].sum(pieces => Int(pieces))
}

fn Story.works_on(self, day: Int) -> Bool { day % 7 < 5 and not @holidays.any(each => each == day) }

fn Story.next_working_day(self, day: Int) -> Int {
  if @works_on(day) { day } else { @next_working_day(day + 1) }
}

fn Story.promise_day(self, week: Int) -> Int {
  var last: Int? = none
  for day in week * 7..week * 7 + 7 {
    if @works_on(day) { last = day }
  }

  last else @next_working_day(week * 7)
}

fn Story.is_moving(self, truck: Truck) -> Bool {
  not truck.has_arrived() and @next_working_day(truck.left + 3) >= today
}

// What comes on each day: the trucks on the road, and what each promise adds to those before it.
fn Story.arrivals(self) -> List<Int> {
  var arrivals = List.filled(last_day + 1, 0), covered = 0
  for truck in @trucks {
    covered += truck.pieces
    if @is_moving(truck) { arrivals[@next_working_day(truck.left + 3)] += truck.pieces }
  }

  for week in 0..6 {
    if @promise_day(week) >= today and @promised_through(week) > covered {
      arrivals[@promise_day(week)] += @promised_through(week) - covered
      covered = @promised_through(week)
    }
  }

  arrivals
}

// Returns the lower and the higher count of what has arrived.
fn Story.counts(self) -> (Int, Int) {
  moving = @trucks.filter(truck => @is_moving(truck))
  on_the_road = moving.sum(truck => Int(truck.pieces))
  trucks = @in_order()
  settled = @last_agreed().map(at => at + 1) else 0
  unsettled = trucks[settled..]
  surplus = unsettled
    .filter(truck => moving.any(other => other.left <= truck.left + truck.delay))
    .sum(truck => max(truck.counted() - truck.pieces, 0))
  theirs = @trucks.sum(truck => Int(truck.pieces)) - on_the_road
  ours = @trucks.sum(truck => truck.counted()) - min(surplus, on_the_road)
  both = trucks[..settled].sum(truck => Int(truck.pieces))
    + unsettled.sum(truck => min(truck.counted(), truck.pieces))
  (both, max(theirs, ours))
}

fn Story.runs_short(self, arrived: Int) -> Shortage? {
  arrivals = @arrivals()
  for day in today..=last_day {
    missing = due_by(@needs, day) - arrived - arrivals[..day + 1].sum()
    if missing > 0 {
      return Shortage { day: date(day).day_number(), quantity: missing }
    }
  }

  none
}

fn Story.last_agreed(self) -> Int? {
  trucks = @in_order()
  for at in reverse 0..trucks.size {
    so_far = trucks[..at + 1]
    if trucks[at].has_arrived()
        and trucks[at].counted() == trucks[at].pieces
        and so_far.sum(truck => truck.counted()) == so_far.sum(truck => Int(truck.pieces))
        and not so_far.any(truck => @is_moving(truck)) {
      return at
    }
  }

  none
}

fn Story.changes(self) -> List<(Day, Quantity)> {
  var changes = List<(Day, Quantity)>()
  if @first_issued >= @issued { return changes }

  for day in @issued..=@issued + 7 {
    before = if day == @issued { -1 } else { day - 1 }
    change = due_by(@needs, day)
      - due_by(@needs, before)
      - (due_by(@first_needs, day) - due_by(@first_needs, before))
    if change != 0 { changes.push((date(day).day_number(), change)) }
  }

  changes
}

test "the program agrees with the model, whatever the resets" (
  story: Story,
  supplier_ends: List<YearEnd>,
  manufacturer_ends: List<YearEnd>,
) {
  found = story.written(supplier_ends, manufacturer_ends).assessment()
  (lower, higher) = story.counts()
  expect found.shortage == story.runs_short(lower)
  expect found.real_shortage == story.runs_short(higher)
  expect found.in_transit()
    == story.trucks.sum(truck => if story.is_moving(truck) { Int(truck.pieces) } else { 0 })
  expect found.books.agreement?.shipment.number == story.last_agreed().map(at => "S{at}")
  expect found.demand.changes.map(change => (change.day, change.quantity)) == story.changes()
}

test "resets change nothing in any exported table" (
  story: Story,
  supplier_ends: List<YearEnd>,
  manufacturer_ends: List<YearEnd>,
) {
  plain = [story.written().assessment()]
  reset = [story.written(supplier_ends, manufacturer_ends).assessment()]
  for choice in Export.all {
    expect export.as_csv(choice, reset) == export.as_csv(choice, plain)
  }
}
