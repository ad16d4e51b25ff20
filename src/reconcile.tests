import ./helpers { booked, sent }

const today = 20

// Gives the last agreed shipment and its total, and then each difference.
fn outline(shipments: [Shipment], receipts: [Booking]) -> Text {
  books = reconcile(shipments, receipts, today)
  var parts = [
    books.agreement.map(last => "{last.shipment.number else "-"} at {last.total}") else "none",
  ].list()
  for each in books.differences {
    parts.push("{each.number else "-"} {each.status(today).name} {each.gap()}")
  }

  parts.join(", ")
}

expect outline([], []) == "none"

test "a shipment is in transit through its due date, and overdue after it" {
  shipments = [sent("A", 1, 100), sent("B", 16, 50), sent("C", 17, 70)]
  expect outline(shipments, [booked("A", 4, 100)]) == "A at 100, B overdue 50, C in_transit 70"
}

test "after a miscount, shipments that match don't bring the totals back together" {
  shipments = [sent("A", 1, 100), sent("B", 2, 100), sent("C", 3, 100)]
  receipts = [booked("A", 4, 100), booked("B", 5, 90), booked("C", 6, 100)]
  expect outline(shipments, receipts) == "A at 100, B counted_short 10"
}

test "a correction settles a miscount at the next shipment" {
  shipments = [sent("A", 1, 100), sent(none, 5, -10), sent("B", 6, 100)]
  expect outline(shipments[..2], [booked("A", 4, 90)])
    == "none, A counted_short 10, - supplier_correction -10"
  expect outline(shipments, [booked("A", 4, 90), booked("B", 9, 100)]) == "B at 190"
}

test "trucks may overtake each other, and a shipment may be received in parts" {
  receipts = [booked("B", 4, 30), booked("A", 5, 100), booked("B", 6, 20)]
  expect outline([sent("A", 1, 100), sent("B", 2, 50)], receipts) == "B at 150"
}

test "a receipt that's booked again is told from an overcount" {
  receipts = [booked("A", 4, 100), booked("A", 4, 100), booked("B", 5, 55)]
  expect outline([sent("A", 1, 100), sent("B", 2, 50)], receipts)
    == "none, A booked_again -100, B counted_over -5"
}

test "the manufacturer's own lines only spoil the agreements after them" {
  receipts = [booked("A", 4, 100), booked("X", 4, 7), booked(none, 4, -2), booked("B", 5, 50)]
  expect outline([sent("A", 1, 100), sent("B", 2, 50)], receipts)
    == "A at 100, X unknown_receipt -7, - manufacturer_correction 2"
}

test "totals that match by chance don't swallow a shipment in transit" {
  shipments = [sent("A", 1, 100), sent("B", 17, 100), sent("C", 17, 50)]
  receipts = [booked("A", 4, 100), booked("A", 5, 100), booked("C", 19, 50)]
  expect outline(shipments, receipts) == "none, A booked_again -100, B in_transit 100"
}

test "a receipt that's booked later doesn't make the totals match at an earlier shipment" {
  shipments = [sent("A", 1, 100), sent("B", 2, 100), sent("C", 3, 100)]
  receipts = [booked("A", 4, 100), booked("C", 6, 100), booked("A", each(6, 19), 100)]
  expect outline(shipments, receipts) == "none, A booked_again -100, B overdue 100"
}

// Trucks of 100 that left a day apart, and are all past due.
fn trucks(numbers: Str) -> List<Shipment> {
  names = numbers.words().list()
  List.filled_by(names.size, at => sent(names[at], at + 1, 100))
}

test "a double booking and a lost truck stay listed, whichever came first" {
  later = [booked("C", 6, 100), booked("D", 7, 100)]
  expect outline(trucks("A B C D"), [booked("A", 4, 100), booked("A", 5, 100)] + later)
    == "none, A booked_again -100, B overdue 100"
  expect outline(trucks("A B C D"), [booked("B", 4, 100), booked("B", 5, 100)] + later)
    == "none, A overdue 100, B booked_again -100"
}

test "all of a double booking has to be taken off before a truck with no receipt is settled" {
  twice = [booked("A", 4, 100), booked("A", 4, 100)]
  last = booked("C", 6, 100)
  expect outline(trucks("A B C"), twice + [booked(none, 5, -99), booked("X", 5, 99), last])
    .starts_with("none,")
  expect outline(
    trucks("A B C"),
    twice + [booked(none, 5, -100), booked(each("X", none), 5, 100), last],
  ) == "C at 300"
}

test "what was taken off before the previous agreement excuses no later double booking" {
  receipts = [
    booked("A", 4, 200),
    booked(none, 4, -100),
    booked("B", 5, 100),
    booked("C", 6, 100),
    booked("C", 6, 100),
    booked("E", 8, 100),
  ]
  expect outline(trucks("A B C D E"), receipts) == "B at 200, C booked_again -100, D overdue 100"
}

test "a mistyped number and a double booking don't meet across an agreement" {
  expect outline(trucks("A B C D E"), [
    booked("X", 4, 100),
    booked("B", 5, 100),
    booked("C", 6, 100),
    booked("C", 6, 10),
    booked("D", 7, 90),
    booked("E", 8, 100),
  ]) == "E at 500"
  expect outline(trucks("A B C D E"), [
    booked("A", 4, 100),
    booked("A", 4, 10),
    booked("B", 5, 90),
    booked("C", 6, 100),
    booked("X", 7, 100),
    booked("E", 8, 100),
  ]) == "E at 500"
}

test "a surplus of any kind stays listed, if it came once a truck in transit had left" {
  shipments = [
    sent("A", 1, 100),
    sent(none, 2, 100),
    sent("C", 3, 100),
    sent("D", 17, 100),
    sent("E", 19, 100),
  ]
  (number, listed): (Text?, Str) = each(
    ("A", "none, A booked_again"),
    ("X", "A at 100, X unknown_receipt"),
    (none, "A at 100, - manufacturer_correction"),
  )

  (first, last) = (booked("A", 4, 100), booked("C", 20, 100))
  expect outline(shipments, [first, booked(number, each(17, 18, 20), 100), last])
    == "{listed} -100, - supplier_correction 100, D in_transit 100, E in_transit 100"
  expect outline(shipments, [first, booked(number, 16, 100), last])
    == "C at 300, D in_transit 100, E in_transit 100"
}

test "a late receipt with no surplus, or a write-off, is settled while a truck is in transit" {
  shipments = trucks("A B") + [sent(none, 17, -30), sent("C", 17, 100), sent("D", 17, 100)]
  receipts = [
    booked("A", 18, 100),
    booked("B", 18, 90),
    booked(none, 18, -20),
    booked("C", 19, 100),
  ]
  expect outline(shipments, receipts) == "C at 270, D in_transit 100"
}
