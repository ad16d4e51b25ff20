// Compares what the supplier says it shipped with what the manufacturer says it received.

import ./calendar { Day }
import ./schedule { Quantity }

// A line in one side's books. One with no shipment number is a correction, and may be negative.
pub data Booking { number: Text?, day: Day, quantity: Quantity }

pub data Shipment { booking: Booking, due: Day }

pub table Status          | label: Str {
  agreed                  | "agreed"
  in_transit              | "in transit"
  overdue                 | "overdue"
  counted_short           | "counted short"
  counted_over            | "counted over"
  booked_again            | "received more than once"
  unknown_receipt         | "not in supplier's books"
  supplier_correction     | "supplier's correction"
  manufacturer_correction | "manufacturer's correction"
}

// A shipment with all of its receipts, or a line that only one side has.
pub data Delivery {
  number: Text?,
  day: Day,
  due: Day? = none,  // Only the supplier's lines have one.
  shipped: Quantity = 0,
  received: Quantity = 0,
  receipt_count: Int = 0,
  place: Int,  // Where it belongs among the supplier's lines.
}

pub fn Delivery.gap(self) -> Quantity { @shipped - @received }

pub fn Delivery.status(self, today: Day) -> Status {
  due = @due else return if @number is none { :manufacturer_correction } else { :unknown_receipt }
  if @number is none { return :supplier_correction }
  if @receipt_count == 0 {
    return if due >= today { :in_transit } else { :overdue }
  }

  if @received == @shipped { return :agreed }
  if @received < @shipped { return :counted_short }
  if @receipt_count > 1 { :booked_again } else { :counted_over }
}

// A shipment that both sides counted alike, and at which their running totals were the same.
pub data Agreement { shipment: Delivery, total: Quantity }

pub data Reconciliation {
  shipped: Quantity,
  received: Quantity,
  agreement: Agreement?,        // With none, they last agreed on the agreed date, at 0.
  differences: List<Delivery>,  // Everything after the agreement that the books differ on.
}

// Both books are in the order that they were written, and no two shipments have the same number.
pub fn reconcile(shipments: [Shipment], receipts: [Booking], today: Day) -> Reconciliation {
  deliveries = pair_up(shipments, receipts).sorted_by(delivery => delivery.place)
  settled = count_settled(deliveries, today)
  total = deliveries[..settled].sum(delivery => delivery.shipped)
  Reconciliation {
    shipped: shipments.sum(shipment => shipment.booking.quantity),
    received: receipts.sum(receipt => receipt.quantity),
    agreement: if settled == 0 {
      none
    } else {
      Agreement { shipment: deliveries[settled - 1], total }
    },
    differences: deliveries[settled..].filter(delivery => delivery.status(today) != :agreed),
  }
}

// Adds each receipt to the shipment with its number, so it doesn't matter if one truck overtakes
// another. A line that matches none is placed after the latest shipment that had arrived by then.
fn pair_up(shipments: [Shipment], receipts: [Booking]) -> List<Delivery> {
  var deliveries = List<Delivery>(), places = Map<Text, Size>()
  for place, shipment in shipments {
    Booking { number, day, quantity } = shipment.booking
    deliveries.push(Delivery { number, day, due: shipment.due, shipped: quantity, place })
    if number is some(known) { places[known] = place }
  }

  var latest = -1
  for receipt in receipts {
    if receipt.number is some(number) and places.get(number) is some(place) {
      deliveries[place].received += receipt.quantity
      deliveries[place].receipt_count += 1
      latest = max(latest, place)
    } else {
      deliveries.push(Delivery {
        number: receipt.number,
        day: receipt.day,
        received: receipt.quantity,
        receipt_count: 1,
        place: latest,
      })
    }
  }

  deliveries
}

// Returns how many deliveries there are up to and including the last one on which the sides agreed.
fn count_settled(deliveries: [Delivery], today: Day) -> Size {
  var settled = 0, gap: Quantity = 0
  for at, delivery in deliveries {
    status = delivery.status(today)

    // A miscount could cancel out a shipment in transit, but that wouldn't make it an agreement.
    if status is :in_transit { break }
    gap += delivery.gap()
    if status is :agreed and gap == 0 { settled = at + 1 }
  }

  settled
}
