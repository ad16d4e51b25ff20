// Checks each row of the files by itself, and files it under its part and side.

import ./calendar { Day, Week, Weekdays, show_day }
import ./ledger { BookRow, ScheduleRow, SideRows }
import ./resets { Reset }
import ./sheets {
  BadInput, DemandCells, PartCells, PromiseCells, ReceiptCells, ResetCells, Row, Sheets,
  ShipmentCells, Side, Source,
}

pub data PartRows {
  terms: PartCells,
  since: Day,
  pickup_days: Weekdays,
  manufacturer: SideRows = SideRows {},
  supplier: SideRows = SideRows {},
}

type Catalog { parts: Map<Text, PartRows> = Map() }

// The parts are in the order of parts.csv.
pub fn rows_by_part(sheets: Sheets) -> List<PartRows> {
  var catalog = Catalog {}
  catalog.add_parts(sheets)
  catalog.add_books(sheets)
  catalog.add_schedules(sheets)
  catalog.add_resets(sheets)

  var parts = List<PartRows>()
  for (_, rows) in take catalog.parts.into_list() { parts.push(rows) }
  parts
}

fn Catalog.find(self, name: Str, source: Source) -> edit PartRows fails BadInput {
  @parts.get(name) else fail source.problem("the part \"{name}\" isn't in parts.csv")
}

fn Catalog.add_parts(edit self, sheets: Sheets) {
  for Row { source, cells } in sheets.rows<PartCells>(:parts) {
    if cells.part.is_empty() { fail source.problem("part: is empty") }
    if @parts.has(cells.part) {
      fail source.problem("the part \"{cells.part}\" is listed twice")
    }

    pickup_days = read_pickup_days(cells.pickup_days, source)
    @parts[cells.part] = PartRows { terms: cells, since: cells.since.day_number(), pickup_days }
  }
}

fn read_pickup_days(cell: Text?, source: Source) -> Weekdays {
  names = cell else return Weekdays {}
  Weekdays.parse(names)
    else fail source.problem("pickup_days: must be weekdays, such as tuesday thursday")
}

fn Catalog.add_books(edit self, sheets: Sheets) {
  for Row { source, cells } in sheets.rows<ShipmentCells>(:shipments) {
    edit rows = @find(cells.part, source)
    day: Day = cells.date.day_number()
    rows.check_in_count(day, source)
    due = cells.due.map(date => Int(date.day_number()))
    if due is some(arrival) and arrival < day {
      fail source.problem("it's due before it was shipped")
    }

    rows.supplier.book.push(BookRow {
      source,
      number: cells.shipment,
      day,
      total: cells.total,
      due,
    })
  }

  for Row { source, cells } in sheets.rows<ReceiptCells>(:receipts) {
    edit rows = @find(cells.part, source)
    day: Day = cells.date.day_number()
    rows.check_in_count(day, source)
    rows.manufacturer.book.push(BookRow { source, number: cells.shipment, day, total: cells.total })
  }
}

// The books begin on the agreed date, so they can't take a row from an older count. A schedule's
// row can be restated, so its message says how.
fn PartRows.check_in_count(self, day: Day, source: Source) {
  if day >= @since { return }

  detail = if source.sheet is :demand | :promises {
    "so this may be in an older count; give the total as counted from since, {show_day(@since)}, and put that date under counted_on"
  } else {
    show_day(@since)
  }

  fail source.problem("{show_day(day)} is before the agreed date, {detail}")
}

fn Catalog.add_schedules(edit self, sheets: Sheets) {
  for Row { source, cells } in sheets.rows<DemandCells>(:demand) {
    row = ScheduleRow(source, cells.issued, cells.date.day_number(), cells.total, cells.counted_on)
    @add_schedule_row(cells.part, :manufacturer, row)
  }

  for Row { source, cells } in sheets.rows<PromiseCells>(:promises) {
    week = Week.parse(cells.week)
      else fail source.problem("week: must be a week such as 2027-W02, or a date in it")
    row = ScheduleRow(source, cells.issued, week.monday, cells.total, cells.counted_on)
    @add_schedule_row(cells.part, :supplier, row)
  }
}

fn Catalog.add_schedule_row(edit self, part: Str, side: Side, row: ScheduleRow) {
  edit rows = @find(part, row.source)
  rows.check_in_count(row.counted_on, row.source)
  rows.side(side).schedule.push(row)
}

// A row with no part is for every part, unless one has a row of its own for that side and day.
fn Catalog.add_resets(edit self, sheets: Sheets) {
  var seen = Set<(Side, Day, Text?)>()
  for Row { source, cells } in sheets.rows<ResetCells>(:resets) {
    check_amount("amount", cells.amount, source)
    check_amount("schedule_amount", cells.schedule_amount, source)

    day: Day = cells.date.day_number()
    if seen.has((cells.side, day, cells.part)) { fail source.problem("this reset is listed twice") }
    seen.add((cells.side, day, cells.part))

    reset = Reset { day, amount: cells.amount, schedule_amount: cells.schedule_amount }
    if cells.part is some(name) {
      edit rows = @find(name, source)
      rows.check_in_count(day, source)
      rows.side(cells.side).resets[day] = reset
    } else if cells.amount is none and cells.schedule_amount is none {
      for _, edit rows in @parts { _ = rows.side(cells.side).resets.get_or_insert(day, reset) }
    } else {
      fail source.problem("a reset with an amount has to name its part")
    }
  }
}

// -100 written for "took off 100" would remove demand.
fn check_amount(column: Str, amount: Int?, source: Source) {
  if amount is some(given) and given < 0 { fail source.problem("{column}: can't be negative") }
}

fn PartRows.side(self, side: Side) -> edit SideRows {
  match side {
    :manufacturer => @manufacturer
    :supplier => @supplier
  }
}
