import ./helpers { booked, sent, totals }
import ./reconcile { Booking, Shipment, reconcile }

const today = 20

fn supply_of(shipments: [Shipment], receipts: [Booking], promises: [(Day, Int)] = []) -> Supply {
  Supply(reconcile(shipments, receipts, today), totals(promises), today)
}

test "a shipment in transit isn't counted again as a promise" {
  supply = supply_of([sent("A", 19, 100)], [], [(24, 150)])
  expect [21, 22, 23, 24].map(day => supply.coming_by(day)) == [0, 100, 100, 150]
}

test "a shipment that's due after its promise is counted when it's due" {
  supply = supply_of([sent("A", 20, 100)], [], [(21, 100)])
  expect [21, 23].map(day => supply.coming_by(day)) == [0, 100]
}

test "a shipment in transit isn't counted again as a receipt with a wrong number, or none" {
  number: Text? = each("b", "A", none)
  receipts = [booked("A", 4, 50), booked(number, 19, 100)]
  supply = supply_of([sent("A", 1, 50), sent("B", 18, 100)], receipts)
  expect supply.maybe_arrived + supply.coming_by(99) == 150
  expect supply.surely_arrived + supply.coming_by(99) == 150
}

test "a receipt from before a shipment left isn't that shipment" {
  supply = supply_of([sent("A", 18, 100)], [booked("X", 17, 100)])
  expect (supply.surely_arrived, supply.maybe_arrived) == (0, 100)
}

test "an overdue shipment isn't relied on, even though it was promised" {
  supply = supply_of([sent("A", 1, 100)], [], [(24, 100)])
  expect (supply.surely_arrived, supply.maybe_arrived, supply.coming_by(99)) == (0, 100, 0)
}

test "a receipt that was booked twice doesn't make up for a lost truck" {
  supply =
    supply_of([sent("A", 1, 100), sent("B", 9, 100)], [booked("A", 4, 100), booked("A", 4, 100)])
  expect (supply.surely_arrived, supply.maybe_arrived) == (100, 200)
}

test "an overcount that either side has corrected is no longer in dispute" {
  raised = supply_of([sent("A", 1, 100), sent(none, 5, 10)], [booked("A", 4, 110)])
  expect (raised.surely_arrived, raised.maybe_arrived) == (110, 110)

  lowered = supply_of([sent("A", 1, 100)], [booked("A", 4, 110), booked(none, 5, -10)])
  expect (lowered.surely_arrived, lowered.maybe_arrived) == (100, 100)
}

test "a missed promise comes with the next one" {
  expect supply_of([], [], [(17, 100)]).coming_by(99) == 0

  supply = supply_of([], [], [(17, 100), (24, 130)])
  expect [23, 24].map(day => supply.coming_by(day)) == [0, 130]
}

test "the first shortage is found, even if a later delivery mends it" {
  supply = supply_of([], [], [(24, 500)])
  expect first_shortage(totals([(21, 50), (23, 80), (25, 400)]), 50, supply, today)
    == Shortage { day: 23, quantity: 30 }
}

test "a backlog is a shortage today" {
  expect first_shortage(totals([(3, 50)]), 40, supply_of([], []), today)
    == Shortage { day: today, quantity: 10 }
}

test "a delivery covers the demand of its own day" {
  expect first_shortage(totals([(24, 500)]), 0, supply_of([], [], [(24, 500)]), today) is none
}
