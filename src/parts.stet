// Checks the rows of the files, and turns them into each part's history, with the resets undone.

import time
import ./calendar { Calendar, Day, Week, Weekday, Weekdays, show_day }
import ./cancellations
import ./demand { Release }
import ./reconcile { Booking, Shipment }
import ./resets { Count, Reset }
import ./schedule { Point, Quantity, Schedule }
import ./sheets {
  BadInput, CalendarCells, DemandCells, Pack, PackCount, PartCells, PromiseCells, ReceiptCells,
  ResetCells, Row, Sheets, ShipmentCells, Side, Source,
}

// All that's known of one part today. Every total counts from `since`.
pub data Part {
  name: Text,
  since: Day,
  transit_days: u16,
  no_change_days: u16,
  pack: Pack,
  pickup_days: Weekdays,
  max_packs: PackCount?,  // The most that one pickup takes. With none, there's no limit.
  calendar: Frozen<Calendar>,
  shipments: List<Shipment>,  // Both rows of each cancellation are left out.
  canceled: List<Shipment>,
  receipts: List<Booking>,
  reset_from_shipped: Quantity,  // What the resets so far have taken off each side's own total.
  reset_from_received: Quantity,
  coming_resets: List<Reset>,  // The supplier's, from the end of today on, in order.
  releases: List<Release>,
  promises: Schedule,  // The supplier's latest release, by the day that each is assumed to arrive.
  later_rows: Int,     // How many rows were left out for being dated or issued after today.
}

// A shipment, a receipt or a correction, as its side wrote it.
type BookRow { source: Source, number: Text?, day: Day, total: Int, due: Day? = none }

// A line of a schedule, as its side wrote it. For a promise, `day` is its week's Monday.
type ScheduleRow { source: Source, issued: Day, day: Day, total: Int, counted_on: Day }

fn ScheduleRow.new(
  source: Source,
  issued: time.Date,
  day: Day,
  total: Int,
  counted_on: time.Date?,
) -> ScheduleRow {
  ScheduleRow {
    source,
    issued: issued.day_number(),
    day,
    total,
    counted_on: (counted_on else issued).day_number(),
  }
}

// What one side wrote about one part.
type SideRows {
  book: List<BookRow> = [],
  schedule: List<ScheduleRow> = [],
  resets: Map<Day, Reset> = Map(),
}

type PartRows {
  terms: PartCells,
  since: Day,
  pickup_days: Weekdays,
  manufacturer: SideRows = SideRows {},
  supplier: SideRows = SideRows {},
}

type Catalog { parts: Map<Text, PartRows> = Map() }

pub fn load(sheets: Sheets, today: Day) -> List<Part> {
  claim if succeeds {
    every part in result { reconcile.has_distinct_numbers(part.shipments) }
  }

  calendar = Frozen.of(read_calendar(sheets))
  var catalog = Catalog {}
  catalog.add_parts(sheets)
  catalog.add_books(sheets)
  catalog.add_schedules(sheets)
  catalog.add_resets(sheets)

  var parts = List<Part>()
  for (_, rows) in take catalog.parts.into_list() { parts.push(build_part(rows, calendar, today)) }
  parts
}

fn read_calendar(sheets: Sheets) -> Calendar {
  var weekdays = Calendar {}.weekdays, exceptions = Map<Day, Bool>(), seen = Set<Text>()
  for Row { source, cells } in sheets.rows<CalendarCells>(:calendar) {
    name = cells.day.lower_ascii()
    if seen.has(name) { fail source.problem("{cells.day} is listed twice") }
    seen.add(name)

    if Weekday.from_name(name) is some(weekday) {
      weekdays[Int(weekday)] = cells.working is :yes
    } else {
      date = time.Date.parse(name)
        else fail source.problem("day: must be a date, or a weekday such as saturday")
      exceptions[date.day_number()] = cells.working is :yes
    }
  }

  if not weekdays.has(true) {
    fail Source { sheet: :calendar, line: 1 }.problem("no day of the week is a working day")
  }

  Calendar { weekdays, exceptions }
}

fn Catalog.find(self, name: Str, source: Source) -> edit PartRows fails BadInput {
  @parts.get(name) else fail source.problem("the part \"{name}\" isn't in parts.csv")
}

fn Catalog.add_parts(edit self, sheets: Sheets) {
  for Row { source, cells } in sheets.rows<PartCells>(:parts) {
    if cells.part.is_empty() { fail source.problem("part: is empty") }
    if @parts.has(cells.part) {
      fail source.problem("the part \"{cells.part}\" is listed twice")
    }

    pickup_days = read_pickup_days(cells.pickup_days, source)
    @parts[cells.part] = PartRows { terms: cells, since: cells.since.day_number(), pickup_days }
  }
}

fn read_pickup_days(cell: Text?, source: Source) -> Weekdays {
  names = cell else return Weekdays {}
  Weekdays.parse(names)
    else fail source.problem("pickup_days: must be weekdays, such as tuesday thursday")
}

fn Catalog.add_books(edit self, sheets: Sheets) {
  for Row { source, cells } in sheets.rows<ShipmentCells>(:shipments) {
    edit rows = @find(cells.part, source)
    day: Day = cells.date.day_number()
    rows.check_in_count(day, source)
    due = cells.due.map(date => Int(date.day_number()))
    if due is some(arrival) and arrival < day {
      fail source.problem("it's due before it was shipped")
    }

    rows.supplier.book.push(BookRow {
      source,
      number: cells.shipment,
      day,
      total: cells.total,
      due,
    })
  }

  for Row { source, cells } in sheets.rows<ReceiptCells>(:receipts) {
    edit rows = @find(cells.part, source)
    day: Day = cells.date.day_number()
    rows.check_in_count(day, source)
    rows.manufacturer.book.push(BookRow { source, number: cells.shipment, day, total: cells.total })
  }
}

// The books begin on the agreed date, so they can't take a row from an older count. A schedule's
// row can be restated, so its message says how.
fn PartRows.check_in_count(self, day: Day, source: Source) {
  if day >= @since { return }

  detail = if source.sheet is :demand | :promises {
    "so this may be in an older count; give the total as counted from since, {show_day(@since)}, and put that date under counted_on"
  } else {
    show_day(@since)
  }

  fail source.problem("{show_day(day)} is before the agreed date, {detail}")
}

fn Catalog.add_schedules(edit self, sheets: Sheets) {
  for Row { source, cells } in sheets.rows<DemandCells>(:demand) {
    row = ScheduleRow(source, cells.issued, cells.date.day_number(), cells.total, cells.counted_on)
    @add_schedule_row(cells.part, :manufacturer, row)
  }

  for Row { source, cells } in sheets.rows<PromiseCells>(:promises) {
    week = Week.parse(cells.week)
      else fail source.problem("week: must be a week such as 2027-W02, or a date in it")
    row = ScheduleRow(source, cells.issued, week.monday, cells.total, cells.counted_on)
    @add_schedule_row(cells.part, :supplier, row)
  }
}

fn Catalog.add_schedule_row(edit self, part: Str, side: Side, row: ScheduleRow) {
  edit rows = @find(part, row.source)
  rows.check_in_count(row.counted_on, row.source)
  rows.side(side).schedule.push(row)
}

// A row with no part is for every part, unless one has a row of its own for that side and day.
fn Catalog.add_resets(edit self, sheets: Sheets) {
  var seen = Set<(Side, Day, Text?)>()
  for Row { source, cells } in sheets.rows<ResetCells>(:resets) {
    check_amount("amount", cells.amount, source)
    check_amount("schedule_amount", cells.schedule_amount, source)

    day: Day = cells.date.day_number()
    if seen.has((cells.side, day, cells.part)) { fail source.problem("this reset is listed twice") }
    seen.add((cells.side, day, cells.part))

    reset = Reset { day, amount: cells.amount, schedule_amount: cells.schedule_amount }
    if cells.part is some(name) {
      edit rows = @find(name, source)
      rows.check_in_count(day, source)
      rows.side(cells.side).resets[day] = reset
    } else if cells.amount is none and cells.schedule_amount is none {
      for _, edit rows in @parts { _ = rows.side(cells.side).resets.get_or_insert(day, reset) }
    } else {
      fail source.problem("a reset with an amount has to name its part")
    }
  }
}

// -100 written for "took off 100" would remove demand.
fn check_amount(column: Str, amount: Int?, source: Source) {
  if amount is some(given) and given < 0 { fail source.problem("{column}: can't be negative") }
}

fn PartRows.side(self, side: Side) -> edit SideRows {
  match side {
    :manufacturer => @manufacturer
    :supplier => @supplier
  }
}

fn build_part(take rows: PartRows, calendar: Frozen<Calendar>, today: Day) -> Part {
  claim if succeeds { reconcile.has_distinct_numbers(result.shipments) }

  PartRows { terms, since, pickup_days, .. } = rows
  supplier = Ledger(take rows.supplier, since, today)
  manufacturer = Ledger(take rows.manufacturer, since, today)
  check_numbers(supplier.book)

  var shipments = List<Shipment>()
  for at, booking in supplier.bookings() {
    due = supplier.book[at].due else calendar.first_working_day(booking.day + terms.transit_days)
    shipments.push(Shipment { booking, due })
  }

  weekly = supplier.releases().last()?.schedule.points else []
  receipts = manufacturer.bookings()
  canceled = cancellations.take_out(edit shipments, receipts)
  Part {
    name: terms.part,
    since,
    transit_days: terms.transit_days,
    no_change_days: terms.no_change_days,
    pack: terms.pack else 1,
    pickup_days,
    max_packs: terms.max_packs,
    calendar,
    shipments,
    canceled,
    receipts,
    reset_from_shipped: supplier.reset_so_far(),
    reset_from_received: manufacturer.reset_so_far(),
    coming_resets: supplier.coming_resets(),
    releases: manufacturer.releases(),
    promises: Schedule {
      points: weekly.map(week => Point {
        ..week,
        day: calendar.arrival(Week { monday: week.day }),
      }),
    },
    later_rows: supplier.later_rows + manufacturer.later_rows,
  }
}

// One side's rows for a part as they stand today, in order, and the count that undoes its resets.
type Ledger {
  since: Day,
  today: Day,
  book: List<BookRow>,
  schedule: List<ScheduleRow>,
  resets: List<Reset>,
  count: Count,
  later_rows: Int,  // How many rows were left out for being dated or issued after today.
}

fn Ledger.new(take rows: SideRows, since: Day, today: Day) -> Ledger {
  // The count is that of the side's own resets and book.
  claim result.count == Count(result.resets, stated_totals(result.book))

  size = rows.book.size + rows.schedule.size
  book = (take rows.book).into_filtered(row => row.day <= today).sorted_by(row => row.day)
  schedule = (take rows.schedule)
    .into_filtered(row => row.issued <= today)
    .sorted_by(row => (row.issued, row.day))
  resets = rows.resets.values()
  count = Count(resets, stated_totals(book))
  later_rows = size - book.size - schedule.size
  Ledger { since, today, book, schedule, resets, count, later_rows }
}

fn stated_totals(book: [BookRow]) -> List<Point> {
  book.map(row => Point { day: row.day, total: row.total })
}

spec fn are_distinct(rows: [BookRow]) -> Bool {
  every i in 0..rows.size {
    every j in 0..i { rows[i].number is none or rows[i].number != rows[j].number }
  }
}

// A shipment that was listed twice would be in transit twice.
fn check_numbers(shipments: [BookRow]) {
  claim if succeeds { are_distinct(shipments) }

  var lines = Map<Text, Int>()
  for at, row in shipments {
    invariant every i in 0..at {
      if shipments[i].number is some(key) { lines.has(key) }
    }

    number = row.number else continue
    if lines.get(number) is some(line) {
      fail row.source.problem("the shipment \"{number}\" is also on line {line}")
    }

    lines[number] = row.source.line
  }
}

// What the resets so far have taken off the side's own total.
fn Ledger.reset_so_far(self) -> Quantity { @count.delivered(0, @today) }

fn Ledger.coming_resets(self) -> List<Reset> {
  @resets.filter(reset => reset.day >= @today).sorted_by(reset => reset.day)
}

// Returns a booking for each row of the book, with the quantity by which its total rose.
fn Ledger.bookings(self) -> List<Booking> {
  // Up to each row, the quantities add up to its total and all that had been reset before its day.
  claim if succeeds {
    result.size == @book.size and every i, row in @book {
      result[i].number == row.number
        and result[i].day == row.day
        and result[..i + 1].sum(each => each.quantity)
          == row.total + resets.off_deliveries(@count.deductions, row.day)
    }
  }

  var bookings = List<Booking>(), previous: Quantity = 0
  for at, row in @book {
    invariant bookings.size == at and previous == bookings.sum(each => each.quantity)

    total = @count.delivered(row.total, row.day)
    if total < previous and row.number is not none {
      fail row.source.problem(
        "the running total falls by {previous - total}; list a year end in resets.csv, or leave the shipment blank for a correction"
      )
    }

    bookings.push(Booking { number: row.number, day: row.day, quantity: total - previous })
    previous = total
  }

  bookings
}

fn Ledger.releases(self) -> List<Release> {
  var releases = List<Release>()
  for rows in @schedule.chunks_by(row => row.issued) {
    releases.push(Release { issued: rows[0].issued, schedule: @converted(rows) })
  }

  releases
}

fn Ledger.converted(self, rows: [ScheduleRow]) -> Schedule {
  // Each row gets back all that had been reset before the day that it's counted on.
  claim if succeeds {
    result.points.size == rows.size and every i, row in rows {
      result.points[i].day == row.day
        and result.points[i].total
          == row.total + resets.off_schedule(@count.deductions, row.counted_on)
    }
  }

  var points = List<Point>()
  for row in rows {
    @check_count_is_known(row)
    point = Point { day: row.day, total: @count.scheduled(row.total, row.counted_on) }
    check_follows(point, points.last(), row.source)
    points.push(point)
  }

  Schedule { points }
}

// A release from before a year end had to assume what the reset would take off, and the books can't
// say what it assumed.
fn Ledger.check_count_is_known(self, row: ScheduleRow) {
  for Reset { day, amount, schedule_amount } in @resets {
    if day >= row.counted_on or (amount else schedule_amount) is not none { continue }
    if day >= @today {
      fail row.source.problem("the coming reset on {show_day(day)} needs an amount in resets.csv")
    }

    // A reset for every part may be older than this part's count, and then it took nothing off.
    if day >= max(row.issued, @since) {
      fail row.source.problem("the reset on {show_day(day)} needs an amount in resets.csv")
    }
  }
}

fn check_follows(point: Point, previous: Point?, source: Source) {
  if point.total < 0 {
    fail source.problem("the running total is below 0; is a reset missing from resets.csv?")
  }

  before = previous else return
  if point.day == before.day {
    fail source.problem("this release already has a total for that day or week")
  }

  if point.total < before.total {
    fail source.problem(
      "the running total falls by {before.total - point.total}; if it restarts here, list the reset in resets.csv and fill in counted_on"
    )
  }
}
