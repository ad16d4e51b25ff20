import ./helpers { booked, sent }

fn canceled(take shipments: List<Shipment>, receipts: [Booking] = []) -> Text {
  take_out(edit shipments, receipts).map(each => each.booking.number else "-").join(" ")
}

test "both rows of each cancellation are taken out, and no others" {
  var shipments: List<Shipment> = [
    sent("A", 1, 100),
    sent("B", 1, 100),
    sent(none, 1, -100),
    sent(none, 1, -100),
    sent("C", 2, 70),
    sent(none, 2, -70),
  ]

  expect take_out(edit shipments, []) == [sent("B", 1, 100), sent("C", 2, 70)]
  expect shipments == [sent("A", 1, 100), sent(none, 1, -100)]
}

test "a later or partial write-off is no cancellation, and a blank row can't be canceled" {
  truck = sent("A", 1, 100)
  expect canceled([truck, sent(none, 2, -100)]) == ""
  expect canceled([truck, sent(none, 1, each(-99, -101, 100))]) == ""
  expect canceled([truck, sent("B", 1, 5), sent(none, 1, -100)]) == ""
  expect canceled([sent(none, 1, 100), sent(none, 1, -100)]) == ""
}

test "only its own receipt, or the manufacturer taking off as much, keeps a truck" {
  shipments = [sent("A", 5, 100), sent(none, 5, -100)].list()
  day = each(1, 9)
  expect canceled(shipments, [each(booked("A", day, 0), booked(none, day, -100))]) == ""
  expect canceled(shipments, [booked("X", 6, 100), booked(none, 6, each(100, -99))]) == "A"
}
