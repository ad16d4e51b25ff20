// Finds the shipments that the supplier entered, and took off again at once.

import ./reconcile { Booking, Shipment, has_distinct_numbers }

// Removes both rows of each cancellation, and returns the shipments that were canceled.
pub fn take_out(edit shipments: List<Shipment>, receipts: [Booking]) -> List<Shipment> {
  claim if has_distinct_numbers(old shipments) { has_distinct_numbers(shipments) }

  places = canceled_places(shipments, receipts)
  if places.is_empty() { return [] }

  var kept = List<Shipment>(), canceled = List<Shipment>()
  for at, shipment in shipments {
    if places.has(at) {
      canceled.push(shipment)
    } else if not places.has(at - 1) {
      kept.push(shipment)
    }
  }

  shipments = kept
  canceled
}

fn canceled_places(shipments: [Shipment], receipts: [Booking]) -> Set<Int> {
  var places = Set<Int>()
  for at in 0..shipments.size - 1 {
    if takes_off(shipments[at + 1].booking, shipments[at].booking) { places.add(at) }
  }

  if places.is_empty() { return places }

  // What both sides take off is a return.
  received = Set.of(receipts.filter_map(receipt => receipt.number))
  taken_off = Set.of(receipts.filter(row => row.number is none).map(row => -row.quantity))
  places.retain(at => {
    Booking { number, quantity, .. } = shipments[at].booking
    number is some(known) and not received.has(known) and not taken_off.has(quantity)
  })

  places
}

fn takes_off(next: Booking, row: Booking) -> Bool {
  next.number is none and next.day == row.day and next.quantity == -row.quantity
}
