// Makes up what happened to a part, writes it down as the two sides would, and compares the program
// with a day-by-day model. The model works in plain quantities, and calls nothing of the program's.

import random
import time
import ./export { Export }
import ./helpers { Rows, on }
import ./model/history { AnyDay, Delay, History, Line, PastDay, Pieces, Truck, today, total }
import ./loads { loads }
import ./model/shipping_plan { Order, PackSize, Situation, Terms, TruckSize, WeekdayNumber }
import ./model/releases { Moved, NearDay, Release, last_day }
import ./rebase
import ./schedule { Point, Schedule }
import ./shipping
import ./warnings { warnings }

// What a reset takes off: the closing total, one stated amount, or one each for books and schedule.
type Style = closing | stated(Pieces) | separate(Pieces, Pieces)
type YearEnd { day: NearDay, style: Style }

type Period = Int where 0 <= it <= 9

type Story {
  history: History,
  releases: List<Release>,
  no_change_days: Period,
  promised_on: PastDay,
  promises_counted_on: [NearDay?; 6],
  promises: [Pieces; 6],
  terms: Terms = Terms {},
}

fn Story.with_limit(self, max_packs: TruckSize?) -> Story {
  Story { ..self, terms: Terms { ..@terms, max_packs } }
}

fn date(day: Int) -> time.Date {
  time.Date { year: 2026, month: 12, day: 21 }.plus_days(day) else panic("it's a near day")
}

fn name(number: Int?) -> Text { number.map(known => "S{known}") else "" }

// Writing it down

const weekday_names = ["monday", "tuesday", "wednesday", "thursday", "friday", "saturday", "sunday"]

// One side's files. `taken` says how much its resets had taken off its schedule by each day. It
// ends at a coming reset that has no amount, since no row may count from after one.
type Written {
  book: Text = "",
  resets: Text = "",
  taken: List<Int> = [],
  amounts: Map<Int, Int?> = Map(),  // Each reset's `amount`, by its day.
}

fn write_side(side: Str, lines: [Line], year_ends: [YearEnd]) -> Written {
  var written = Written {}, running = 0, taken = 0
  for day in 0..=last_day {
    written.taken.push(taken)
    for line in lines {
      if line.day != day { continue }
      running += line.pieces
      due = if line.states_due {
        ",{date(line.due)}"
      } else if side == "supplier" {
        ","
      } else {
        ""
      }

      written.book.add("P,{name(line.number)},{date(day)},{running}{due}\n")
    }

    year_end = year_ends.first_where(each => each.day == day) else continue
    (cells, off_book, off_schedule): (Text, Int, Int) = match year_end.style {
      :closing => (",,", running, running)
      :stated(amount) => ("P,{amount},", amount, amount)
      :separate(book, schedule) => ("P,{book},{schedule}", book, schedule)
    }

    written.resets.add("{side},{date(day)},{cells}\n")
    written.amounts[day] = if year_end.style is :closing { none } else { off_book }
    if day >= today and year_end.style is :closing { break }
    running -= off_book
    taken += off_schedule
  }

  written
}

// The last two cells of a schedule's row: its total in that side's count, and `counted_on`. A
// release that's used can't count from after a reset with no amount that it was issued before.
fn Written.cells(self, pieces: Int, issued: Int, counted_on: NearDay?) -> Text {
  var day = min(counted_on.map(stated => Int(stated)) else issued, @taken.size - 1)
  for reset_day, amount in @amounts {
    if amount is none and issued <= min(reset_day, today) { day = min(day, reset_day) }
  }

  "{pieces - @taken[day]},{if counted_on is none { "" } else { "{date(day)}" }}"
}

fn Written.release(self, release: Release) -> Text {
  var text = ""
  for day in release.row_days() {
    counted_on =
      release.recounts.first_where(((from, _)) => from <= day).map(((_, stated)) => stated)
    text.add(
      "P,{date(release.issued)},{date(day)},{@cells(release.due_by(day), release.issued, counted_on)}\n"
    )
  }

  text
}

fn Story.written(self, supplier_ends: [YearEnd] = [], manufacturer_ends: [YearEnd] = []) -> Rows {
  books = @history.entries()
  supplier = write_side("supplier", books.sent, supplier_ends)
  manufacturer = write_side("manufacturer", books.received, manufacturer_ends)
  var rows = Rows {
    parts: "P,2026-01-01,{@history.transit_days},{@no_change_days}",
    shipments: supplier.book,
    receipts: manufacturer.book,
    demand: releases.one_a_day(@releases)
      .reversed()
      .map(release => manufacturer.release(release))
      .join(""),
    resets: supplier.resets + manufacturer.resets,
  }

  for week in 0..6 {
    cells = supplier.cells(@promised_through(week), @promised_on, @promises_counted_on[week])
    rows.promises.add("P,{date(@promised_on)},{date(week * 7)},{cells}\n")
  }

  for day in Set.of(@history.holidays) { rows.calendar.add("{date(day)},no\n") }
  rows.with_terms(
    "{@terms.pack}",
    @terms.pickup_days.map(day => weekday_names[day]).join(" "),
    @terms.max_packs.map(most => "{most}") else "",
  )
}

// The model

fn Story.promised_through(self, week: Int) -> Int {
  @promises[..week + 1].sum(pieces => Int(pieces))
}

fn Story.promise_day(self, week: Int) -> Int {
  var last: Int? = none
  for day in week * 7..week * 7 + 7 {
    if @history.works_on(day) { last = day }
  }

  last else @history.next_working_day(week * 7)
}

// What comes on each day: the trucks on the road, and what each promise adds to all that's before
// it.
fn Story.arrivals(self, arrived: Int) -> List<Int> {
  books = @history.books()
  var arrivals = List.filled(last_day + 1, 0)
  var covered = max(total(books.sent), arrived + total(books.moving()))
  for truck in books.moving() { arrivals[truck.due] += truck.pieces }

  for week in 0..6 {
    if @promise_day(week) >= today and @promised_through(week) > covered {
      arrivals[@promise_day(week)] += @promised_through(week) - covered
      covered = @promised_through(week)
    }
  }

  arrivals
}

fn Story.standing(self) -> releases.Standing {
  releases.follow(@releases, @history.books().received, @no_change_days)
}

fn Story.runs_short(self, arrived: Int) -> Shortage? {
  arrivals = @arrivals(arrived)
  due = @standing().due
  if due[last_day] is none { return none }

  for day in today..=last_day {
    missing = (due[day] else 0) - arrived - arrivals[..day + 1].sum()
    if missing > 0 {
      return Shortage { day: date(day).day_number(), quantity: missing }
    }
  }

  none
}

fn Story.promised_by(self, day: Int) -> Int? {
  for week in reverse 0..6 {
    if @promise_day(week) <= day { return @promised_through(week) }
  }

  none
}

// What's said of the promises that can't be kept, if there are any.
fn Story.promise_warning(self) -> Text? {
  shipped = total(@history.books().sent)
  var by_pickups: Text? = none, by_transit: Text? = none
  for day in today..=last_day {
    if not [0, 1, 2, 3, 4, 5].any(week => @promise_day(week) == day) { continue }
    unshipped = (@promised_by(day) else panic("it's a promise's day")) - shipped
    opening = "The forecast counts on {unshipped} promised by {date(day)}"
    if unshipped > 0 and day < today + @history.transit_days {
      days = Int(@history.transit_days).with_noun("day", "days")
      by_transit = "{opening}, which haven't been shipped and take {days} to arrive."
    }

    if by_pickups is none and @terms.can_bring(@history, day) is some(most) and most < unshipped {
      by_pickups = "{opening}, but pickups can bring only {most} by then."
    }
  }

  by_transit else by_pickups
}

// Comparing

fn promise_warnings(found: Assessment) -> List<Text> {
  warnings(found).filter(text => text.starts_with("The forecast counts on"))
}

fn story_day(day: Day) -> Int { day - date(0).day_number() }

fn expect_books_match(found: Assessment, past: History) {
  books = past.books()
  settled = books.sent[..books.settled()]
  expect found.books.agreement?.shipment.number == settled.last().map(line => name(line.number))
  expect found.books.agreed_total() == total(settled)

  listed = found.books.differences.map(each => {
    "{each.number else ""} {each.day} {each.gap()} {each.status(found.today).label}"
  })

  modeled = books.differences().map(each => {
    "{name(each.number)} {date(each.day).day_number()} {each.gap} {each.reason}"
  })

  expect listed.sorted() == modeled.sorted()
  canceled = past.entries().canceled().filter(line => line.due >= today)
  expect warnings(found).last_items(canceled.size)
    == canceled.map(line => "Shipment {name(line.number)} is taken as canceled.")
  expect warnings(found).count(text => text.ends_with("canceled.")) == canceled.size
  expect found.in_transit() == total(books.moving())
  expect found.disputed() == books.differences().sum(each => each.gap) - total(books.moving())

  (lower, higher) = books.counts()
  expect found.supply.surely_arrived == lower
  expect found.supply.maybe_arrived == higher
}

// The rebased table's latest line gives the totals of every day from today on.
fn expect_rebased_match(found: Assessment, story: Story, arrived: Int) {
  lines = rebase.rebase(found)
  base = Int(found.books.agreed_total())
  due = story.standing().due
  arrivals = story.arrivals(arrived)
  for day in today..=last_day {
    line = lines.last_where(each => story_day(each.day) <= day) else panic("today has a line")
    expect line.required.map(pieces => Int(pieces) + base) == due[day]
    expect line.promised.map(pieces => Int(pieces) + base) == story.promised_by(day)
    expect line.expected + base == arrived + arrivals[..day + 1].sum()
  }
}

fn expect_plan_matches(found: Assessment, story: Story, supplier_resets: Map<Int, Int?>) {
  situation = Situation {
    history: story.history,
    terms: story.terms,
    required: story.standing().due,
    arrivals: story.arrivals(story.history.books().counts().0),
    supplier_resets,
  }

  expect situation.orders() == shipping.plan(found).map(row => Order {
    ship_on: story_day(row.ship_on),
    freight: row.freight.name,
    pieces: Int(row.quantity),
    supplier_total: Int(row.supplier_total),
    needed: story_day(row.needed),
    really_needed: row.really_needed.map(day => story_day(day)),
    not_promised: Int(row.not_promised),
  })
}

fn expect_story_matches(story: Story, supplier_ends: [YearEnd], manufacturer_ends: [YearEnd]) {
  found = story.written(supplier_ends, manufacturer_ends).assessment()
  (lower, higher) = story.history.books().counts()
  expect_books_match(found, story.history)
  expect_rebased_match(found, story, lower)
  expect_plan_matches(found, story, write_side("supplier", [], supplier_ends).amounts)
  expect promise_warnings(found) == [story.promise_warning()].filter_map(text => text)
  expect found.shortage == story.runs_short(lower)
  expect found.real_shortage == story.runs_short(higher)
  expect story.standing().changes == found.demand.changes.map(change => Moved {
    issued: story_day(change.issued),
    day: story_day(change.day),
    pieces: Int(change.quantity),
    was: Int(change.total_before),
    now: Int(change.total_after),
  })
}

fn assess_books(past: History) -> Assessment {
  books = past.entries()
  Rows {
    shipments: write_side("supplier", books.sent, []).book,
    receipts: write_side("manufacturer", books.received, []).book,
  }.assessment()
}

test "busy books are reconciled as the model says" (seed: u64) {
  var rng = random.new(seed)
  for _ in 0..20 {
    past = history.busy(edit rng)
    expect_books_match(assess_books(past), past)
  }
}

test "the program agrees with the model, whatever the resets" (
  story: Story,
  supplier_ends: List<YearEnd>,
  manufacturer_ends: List<YearEnd>,
) {
  expect_story_matches(story, supplier_ends, manufacturer_ends)
}

test "cancellations are told from returns and late write-offs as the model says" (seed: u64) {
  var rng = random.new(seed)
  for _ in 0..20 {
    var past = history.busy(edit rng)
    for edit truck in past.trucks {
      if rng.below(2) == 0 { continue }
      truck = Truck { ..truck, delay: 0, fate: :lost, corrected_after: Delay(rng.below(4) / 3) }
    }

    expect_books_match(assess_books(past), past)
  }
}

fn year_ends(edit rng: random.Rng) -> List<YearEnd> {
  List.filled_by(rng.below(4), _ => {
    amount = Pieces(rng.below(10))
    styles: List<Style> = [:closing, :stated(amount), :separate(amount, Pieces(rng.below(10)))]
    YearEnd { day: NearDay(rng.below(today + 4)), style: styles[rng.below(3)] }
  })
}

fn busy_story(edit rng: random.Rng) -> Story {
  var story = Story {
    history: history.busy(edit rng),
    releases: releases.rolling(edit rng),
    no_change_days: Period(rng.below(10)),
    promised_on: PastDay(rng.below(today + 1)),
    promises_counted_on: [none; 6],
    promises: [0; 6],
  }

  for edit pieces in story.promises { pieces = Pieces(rng.below(10)) }
  story
}

test "rolling releases are followed as the model says" (seed: u64) {
  var rng = random.new(seed)
  for _ in 0..5 {
    expect_story_matches(busy_story(edit rng), year_ends(edit rng), year_ends(edit rng))
  }
}

fn coming_day(edit rng: random.Rng) -> AnyDay { AnyDay(today + rng.below(24)) }

test "long plans follow the model, through holidays and coming resets" (seed: u64) {
  var rng = random.new(seed)
  for _ in 0..5 {
    var story = busy_story(edit rng)
    story.history.transit_days = Delay(rng.below(7))
    story.history.holidays = List.filled_by(rng.below(6), _ => coming_day(edit rng))
    story.terms = Terms {
      pack: PackSize(1 + rng.below(6)),
      pickup_days: List.filled_by(rng.below(5), _ => WeekdayNumber(rng.below(7))),
    }

    for edit release in story.releases {
      release.needs = List.filled_by(10, _ => (coming_day(edit rng), Pieces(rng.below(10))))
    }

    // No schedule is counted on a day after these, so they change no other file.
    var rows = story.written(), amounts = Map<Int, Int?>()
    for day in reverse today + 3..last_day {
      if rng.below(6) > 0 { continue }
      amount: Int? = if rng.below(2) == 0 { none } else { rng.below(10) }
      amounts[day] = amount
      rows.resets.add("supplier,{date(day)},P,{amount.map(given => "{given}") else ""},\n")
    }

    expect_plan_matches(rows.assessment(), story, amounts)

    story.terms.max_packs = TruckSize(1 + rng.below(8))
    limited = Rows { ..story.written(), resets: rows.resets }
    expect_plan_matches(limited.assessment(), story, amounts)
  }
}

// A story with small trucks, some of which have left today, and needs that are soon.
fn crowded_story(edit rng: random.Rng) -> Story {
  var story = busy_story(edit rng)
  story.history.transit_days = Delay(rng.below(5))
  story.terms = Terms { pack: PackSize(1 + rng.below(3)), max_packs: TruckSize(1 + rng.below(5)) }
  for edit truck in story.history.trucks {
    if rng.below(2) == 0 { truck.left = today }
  }

  story
}

test "the plan leaves room for what has left today, as the model says" (seed: u64) {
  var rng = random.new(seed)
  for _ in 0..5 { expect_story_matches(crowded_story(edit rng), [], []) }
}

// Whether the plan would need express freight, if just the unshipped promises were required.
fn promises_need_express(found: Assessment) -> Bool {
  Assessment { part, supply, .. } = found
  unshipped = Schedule {
    points: supply.open_promises.points.map(point => Point {
      ..point,
      total: supply.still_promised_by(point.day),
    }),
  }

  nothing = Supply { ..supply, surely_arrived: 0, maybe_arrived: 0, in_transit: [] }
  loads(unshipped, nothing, part, found.today).any(load => load.pickup is none)
}

test "there's a warning just when keeping the promises would take express freight" (seed: u64) {
  var rng = random.new(seed)
  for _ in 0..10 {
    var story = crowded_story(edit rng)
    story.history.holidays = List.filled_by(rng.below(12), _ => coming_day(edit rng))
    story.terms.pickup_days = List.filled_by(rng.below(4), _ => WeekdayNumber(rng.below(7)))
    if rng.below(3) == 0 { story.terms.max_packs = none }

    found = story.written().assessment()
    expect promise_warnings(found).size == if promises_need_express(found) { 1 } else { 0 }
    expect promise_warnings(found) == [story.promise_warning()].filter_map(text => text)
  }
}

test "a limit changes only a plan that exceeds it, and the warning about promises" (
  story: Story,
  most: TruckSize,
) {
  unlimited = [story.with_limit(none).written().assessment()]
  limited = [story.with_limit(most).written().assessment()]
  terms = story.with_limit(most).terms
  is_exceeded = shipping.plan(unlimited[0]).any(row => {
    room = terms.room(story.history.books().sent, story_day(row.ship_on)) else panic("it's limited")
    row.freight is :normal and row.quantity > room * terms.pack
  })

  (with_limit, without) =
    (story.with_limit(most).promise_warning(), story.with_limit(none).promise_warning())
  for choice in Export.all {
    is_changed = export.as_csv(choice, limited) != export.as_csv(choice, unlimited)
    expect is_changed == match choice {
      :plan => is_exceeded
      :warnings => with_limit != without
      :summary => (with_limit is none) != (without is none)
      else => false
    }
  }
}

fn plan_without_totals(found: Assessment) -> List<shipping.Row> {
  shipping.plan(found).map(row => shipping.Row { ..row, supplier_total: 0 })
}

test "resets change nothing in any exported table, but for the plan's Supplier total" (
  story: Story,
  supplier_ends: List<YearEnd>,
  manufacturer_ends: List<YearEnd>,
) {
  plain = [story.written().assessment()]
  reset = [story.written(supplier_ends, manufacturer_ends).assessment()]
  for choice in Export.all {
    if choice is :plan {
      expect plan_without_totals(reset[0]) == plan_without_totals(plain[0])
    } else {
      expect export.as_csv(choice, reset) == export.as_csv(choice, plain)
    }
  }
}

test "a truck that's entered and taken off again changes nothing but a warning" (seed: u64) {
  var rng = random.new(seed)
  for _ in 0..5 {
    var story = crowded_story(edit rng)

    // A receipt with a wrong number could have the new truck's.
    for edit truck in story.history.trucks {
      if truck.fate is :misnumbered(_) { truck.fate = :unnumbered }
    }

    // No other row has this many pieces, so it can't be a return.
    left = PastDay(today - rng.below(8))
    truck = Truck { left, pieces: 9, delay: 0, fate: :lost, corrected_after: 0 }
    story.history.trucks.insert(0, truck)
    rows = story.written()
    lines = rows.shipments.lines()
    at = lines.find_where(line => line.starts_with("P,S0,")) else panic("it was entered")

    canceled = [rows.assessment()]
    without = [Rows { ..rows, shipments: (lines[..at] + lines[at + 2..]).join("\n") }.assessment()]
    for choice in Export.all {
      if choice is :summary | :warnings { continue }
      expect export.as_csv(choice, canceled) == export.as_csv(choice, without)
    }

    expect canceled[0].shortage == without[0].shortage
    expect canceled[0].real_shortage == without[0].real_shortage
    expect warnings(canceled[0]).filter(text => not text.ends_with("canceled."))
      == warnings(without[0]).filter(text => not text.ends_with("canceled."))
  }
}

test "returns that take a total below 0 are neither a promise nor demand" {
  rows = Rows { shipments: each("", "P,,2026-12-01,-30,"), receipts: "P,,2026-12-01,-30" }
  expect rows.assessment().verdict() == :no_demand
  expect Rows { ..rows, demand: "P,2027-01-04,2027-01-08,10," }.assessment().shortage?.quantity
    == 40
}

test "a receipt that the supplier hasn't booked isn't counted again as a promise" {
  found = Rows {
    shipments: "P,A,2026-12-01,100,",
    receipts: "P,A,2026-12-04,100\nP,{each("B", "A", "")},2027-01-07,200",
    demand: "P,2027-01-04,2027-01-18,300,",
    promises: "P,2027-01-04,2027-W02,200,",
  }.assessment()

  expect found.verdict() == :short
  expect found.real_shortage == Shortage { day: on("2027-01-18"), quantity: 100 }
}

test "the soonest shortage is listed first, and changed demand before the parts that are fine" {
  rows = Rows {
    parts: ["fine", "changed", "later", "sooner"].map(part => "{part},2026-01-01,3,7\n").join(""),
    demand: """
      changed,2027-01-04,2027-01-12,5,
      changed,2027-01-08,2027-01-12,0,
      later,2027-01-08,2027-01-13,5,
      sooner,2027-01-08,2027-01-12,5,
      """,
  }

  day = date(today).day_number()
  expect assess_all(parts.load(rows.sheets(), day), day).map(each => each.part.name)
    == ["sooner", "later", "changed", "fine"]
}
