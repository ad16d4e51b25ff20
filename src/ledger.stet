// Undoes the resets in one side's rows for a part, and refuses totals that don't follow each other.

import time
import ./calendar { Day, show_day }
import ./demand { Release }
import ./reconcile { Booking }
import ./resets { Count, Reset }
import ./schedule { Point, Quantity, Schedule }
import ./sheets { Source }

// A shipment, a receipt or a correction, as its side wrote it.
pub data BookRow { source: Source, number: Text?, day: Day, total: Int, due: Day? = none }

// A line of a schedule, as its side wrote it. For a promise, `day` is its week's Monday.
pub data ScheduleRow { source: Source, issued: Day, day: Day, total: Int, counted_on: Day }

pub fn ScheduleRow.new(
  source: Source,
  issued: time.Date,
  day: Day,
  total: Int,
  counted_on: time.Date?,
) -> ScheduleRow {
  ScheduleRow {
    source,
    issued: issued.day_number(),
    day,
    total,
    counted_on: (counted_on else issued).day_number(),
  }
}

// What one side wrote about one part.
pub data SideRows {
  book: List<BookRow> = [],
  schedule: List<ScheduleRow> = [],
  resets: Map<Day, Reset> = Map(),
}

// One side's rows for a part as they stand today, in order, and the count that undoes its resets.
pub type Ledger {
  since: Day,
  today: Day,
  pub readonly book: List<BookRow>,
  schedule: List<ScheduleRow>,
  resets: List<Reset>,
  count: Count,
  pub readonly later_rows: Int,  // How many were left out for being dated or issued after today.
}

pub fn Ledger.new(take rows: SideRows, since: Day, today: Day) -> Ledger {
  // The count is that of the side's own resets and book.
  claim result.count == Count(result.resets, stated_totals(result.book))

  size = rows.book.size + rows.schedule.size
  book = (take rows.book).into_filtered(row => row.day <= today).sorted_by(row => row.day)
  schedule = (take rows.schedule)
    .into_filtered(row => row.issued <= today)
    .sorted_by(row => (row.issued, row.day))
  resets = rows.resets.values()
  count = Count(resets, stated_totals(book))
  later_rows = size - book.size - schedule.size
  Ledger { since, today, book, schedule, resets, count, later_rows }
}

fn stated_totals(book: [BookRow]) -> List<Point> {
  book.map(row => Point { day: row.day, total: row.total })
}

spec fn are_distinct(rows: [BookRow]) -> Bool {
  every i in 0..rows.size {
    every j in 0..i { rows[i].number is none or rows[i].number != rows[j].number }
  }
}

// A shipment that was listed twice would be in transit twice.
pub fn check_numbers(shipments: [BookRow]) {
  claim if succeeds { are_distinct(shipments) }

  var lines = Map<Text, Int>()
  for at, row in shipments {
    invariant every i in 0..at {
      if shipments[i].number is some(key) { lines.has(key) }
    }

    number = row.number else continue
    if lines.get(number) is some(line) {
      fail row.source.problem("the shipment \"{number}\" is also on line {line}")
    }

    lines[number] = row.source.line
  }
}

// What the resets so far have taken off the side's own total.
pub fn Ledger.reset_so_far(self) -> Quantity { @count.delivered(0, @today) }

pub fn Ledger.coming_resets(self) -> List<Reset> {
  @resets.filter(reset => reset.day >= @today).sorted_by(reset => reset.day)
}

// Returns a booking for each row of the book, with the quantity by which its total rose.
pub fn Ledger.bookings(self) -> List<Booking> {
  // Up to each row, the quantities add up to its total and all that had been reset before its day.
  claim if succeeds {
    result.size == @book.size and every i, row in @book {
      result[i].number == row.number
        and result[i].day == row.day
        and result[..i + 1].sum(each => each.quantity)
          == row.total + resets.off_deliveries(@count.deductions, row.day)
    }
  }

  var bookings = List<Booking>(), previous: Quantity = 0
  for at, row in @book {
    invariant bookings.size == at and previous == bookings.sum(each => each.quantity)

    total = @count.delivered(row.total, row.day)
    if total < previous and row.number is not none {
      fail row.source.problem(
        "the running total falls by {previous - total}; list a year end in resets.csv, or leave the shipment blank for a correction"
      )
    }

    bookings.push(Booking { number: row.number, day: row.day, quantity: total - previous })
    previous = total
  }

  bookings
}

pub fn Ledger.releases(self) -> List<Release> {
  var releases = List<Release>()
  for rows in @schedule.chunks_by(row => row.issued) {
    releases.push(Release { issued: rows[0].issued, schedule: @converted(rows) })
  }

  releases
}

fn Ledger.converted(self, rows: [ScheduleRow]) -> Schedule {
  // Each row gets back all that had been reset before the day that it's counted on.
  claim if succeeds {
    result.points.size == rows.size and every i, row in rows {
      result.points[i].day == row.day
        and result.points[i].total
          == row.total + resets.off_schedule(@count.deductions, row.counted_on)
    }
  }

  var points = List<Point>()
  for row in rows {
    @check_count_is_known(row)
    point = Point { day: row.day, total: @count.scheduled(row.total, row.counted_on) }
    check_follows(point, points.last(), row.source)
    points.push(point)
  }

  Schedule { points }
}

// A release from before a year end had to assume what the reset would take off, and the books can't
// say what it assumed.
fn Ledger.check_count_is_known(self, row: ScheduleRow) {
  for Reset { day, amount, schedule_amount } in @resets {
    if day >= row.counted_on or (amount else schedule_amount) is not none { continue }
    if day >= @today {
      fail row.source.problem("the coming reset on {show_day(day)} needs an amount in resets.csv")
    }

    // A reset for every part may be older than this part's count, and then it took nothing off.
    if day >= max(row.issued, @since) {
      fail row.source.problem("the reset on {show_day(day)} needs an amount in resets.csv")
    }
  }
}

fn check_follows(point: Point, previous: Point?, source: Source) {
  if point.total < 0 {
    fail source.problem("the running total is below 0; is a reset missing from resets.csv?")
  }

  before = previous else return
  if point.day == before.day {
    fail source.problem("this release already has a total for that day or week")
  }

  if point.total < before.total {
    fail source.problem(
      "the running total falls by {before.total - point.total}; if it restarts here, list the reset in resets.csv and fill in counted_on"
    )
  }
}
