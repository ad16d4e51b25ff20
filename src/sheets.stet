// The CSV files that a planner provides, and their rows as they were written.

import csv
import time

pub table Sheet | is_optional: Bool | optional_columns: List<Text> {
  parts         | false             | ["pack", "pickup_days", "max_packs"]
  shipments     | false             | ["due"]
  receipts      | false             | []
  demand        | false             | ["counted_on"]
  promises      | false             | ["counted_on"]
  resets        | true              | ["part", "amount", "schedule_amount"]
  calendar      | true              | []
}

pub fn Sheet.file_name(self) -> Text { "{@name}.csv" }

// Where a row was written.
pub data Source { sheet: Sheet, line: Int }

pub data BadInput { source: Source, message: Text }

pub fn Source.problem(self, message: Str) -> BadInput { BadInput { source: self, message } }

pub data Row<T> { source: Source, cells: T }

pub type Side = manufacturer | supplier
pub type Answer = yes | no
pub type Pack = Int where it >= 1, "must be a whole number from 1"
pub type PackCount = Int where it >= 1, "must be a whole number from 1"

pub data PartCells {
  part: Text,
  since: time.Date,
  transit_days: u16,
  no_change_days: u16,
  pack: Pack?,
  pickup_days: Text?,
  max_packs: PackCount?,
}

pub data ShipmentCells { part: Text, shipment: Text?, date: time.Date, total: Int, due: time.Date? }
pub data ReceiptCells { part: Text, shipment: Text?, date: time.Date, total: Int }

pub data DemandCells {
  part: Text,
  issued: time.Date,
  date: time.Date,
  total: Int,
  counted_on: time.Date?,
}

pub data PromiseCells {
  part: Text,
  issued: time.Date,
  week: Text,
  total: Int,
  counted_on: time.Date?,
}

pub data ResetCells {
  side: Side,
  date: time.Date,
  part: Text?,
  amount: Int?,
  schedule_amount: Int?,
}

pub data CalendarCells { day: Text, working: Answer }

PartCells is csv.Csv
ShipmentCells is csv.Csv
ReceiptCells is csv.Csv
DemandCells is csv.Csv
PromiseCells is csv.Csv
ResetCells is csv.Csv
CalendarCells is csv.Csv

// The text of each file that exists.
pub data Sheets { texts: Map<Sheet, Text> }

pub fn Sheets.rows<T: csv.Csv + Owned>(self, sheet: Sheet) -> List<Row<T>> {
  text = @texts.get(sheet) else return []
  read_rows<T>(sheet, text) catch csv.ParseError(e) {
    fail Source { sheet, line: e.line }.problem("{e.kind.message()}")
  }
}

fn read_rows<T: csv.Csv + Owned>(sheet: Sheet, text: Str) -> List<Row<T>> {
  var reader = csv.named_reader(text, csv.guess_separator(text))
  reader.rename_columns(name => name.trim().lower_ascii())
  check_header(sheet, reader.names, csv.column_names<T>())

  optional = sheet.optional_columns
  options = csv.RecordOptions { allow_missing: optional.map(name => name[..]), trim_cells: true }
  var rows = List<Row<T>>()
  while reader.next() {
    if reader.row.all(cell => cell.is_blank()) { continue }
    source = Source { sheet, line: reader.line }
    cells = reader.decode<T>(options) catch e { fail source.problem("{e.column}: {e.message}") }
    rows.push(Row { source, cells })
  }

  rows
}

// An unknown column is refused, since it may be an optional one that was misspelled.
fn check_header(sheet: Sheet, names: [Text], known: [Text]) {
  header = Source { sheet, line: 1 }
  for name in names {
    if not known.has(name) {
      fail header.problem("unknown column \"{name}\"; the columns are {known.join(", ")}")
    }
  }

  for name in known {
    if not names.has(name) and not sheet.optional_columns.has(name) {
      fail header.problem("the column \"{name}\" is missing")
    }
  }
}
