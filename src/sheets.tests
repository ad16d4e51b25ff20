fn shipments(text: Str) -> List<Row<ShipmentCells>> {
  Sheets { texts: Map.of_pairs([(Sheet.shipments, copy text)]) }.rows<ShipmentCells>(:shipments)
}

fn refusal(text: Str) -> Text {
  _ = shipments(text) catch e { return "{e.source.line}: {e.message}" }
  "accepted"
}

const header = "part,shipment,date,total\n"

test "a spreadsheet's export is read" {
  rows = shipments("\u{feff}Total; Part ;Date;Shipment\r\n;;;\r\n 120 ;Bolt;2027-01-04; \r\n")
  expect rows.size == 1
  expect rows[0].source.line == 3
  expect (rows[0].cells.part, rows[0].cells.total) == ("Bolt", 120)
  expect rows[0].cells.shipment is none
}

test "a wrong header is refused, even with no rows" {
  expect refusal("") == `1: the column "part" is missing`
  expect refusal("part,shipment,date\n") == `1: the column "total" is missing`
  expect refusal("part,shipment,date,total,dew\n")
    == `1: unknown column "dew"; the columns are part, shipment, date, total, due`
}

test "a bad row is refused with its line, and a bad cell with its column" {
  expect refusal("{header}P,A,2027-02-30,1\n") == "2: date: must be a date, such as 2026-01-02"
  expect refusal("{header}P,A,2027-02-03,1.5\n") == "2: total: must be a whole number"
  expect refusal("{header}P,A,2027-02-03,\n") == "2: total: is empty, but must be a whole number"
  expect refusal("{header}P,A,2027-02-03,1,500\n")
    == "2: a row has a different number of cells than the header"
}
