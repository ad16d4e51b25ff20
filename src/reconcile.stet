// Compares what the supplier says it shipped with what the manufacturer says it received.

import ./calendar { Day }
import ./schedule { Quantity }

// A line in one side's books. One with no shipment number is a correction, and may be negative.
pub data Booking { number: Text?, day: Day, quantity: Quantity }

pub data Shipment { booking: Booking, due: Day }

pub table Status          | label: Str {
  agreed                  | "agreed"
  in_transit              | "in transit"
  overdue                 | "overdue"
  counted_short           | "counted short"
  counted_over            | "counted over"
  booked_again            | "received more than once"
  unknown_receipt         | "not in supplier's books"
  supplier_correction     | "supplier's correction"
  manufacturer_correction | "manufacturer's correction"
}

// Whose book a line comes from.
pub type Origin = supplier(due: Day) | manufacturer

pub data Receipt {
  day: Day,
  total: Quantity,  // What its line had received, with this receipt and the earlier ones.
  position: Size,   // Where it is in the manufacturer's book.
}

// A shipment with all of its receipts, or a line that only one side has.
pub data Delivery {
  origin: Origin,
  number: Text?,
  day: Day,
  shipped: Quantity = 0,
  receipts: List<Receipt> = [],  // In the order of booking.
  place: Size,                   // How many of the supplier's lines go up to and including it.
}

pub fn Delivery.due(self) -> Day? {
  if @origin is :supplier(day) { day } else { none }
}

pub fn Delivery.received(self) -> Quantity { @receipts.last()?.total else 0 }

pub fn Delivery.gap(self) -> Quantity { @shipped - @received() }

pub fn Delivery.status(self, today: Day) -> Status {
  :supplier(due) = @origin else {
    return if @number is none { :manufacturer_correction } else { :unknown_receipt }
  }

  if @number is none { return :supplier_correction }
  if @receipts.is_empty() {
    return if due >= today { :in_transit } else { :overdue }
  }

  received = @received()
  if received == @shipped { return :agreed }
  if received < @shipped { return :counted_short }
  if @receipts.size > 1 { :booked_again } else { :counted_over }
}

// The day on which the first of the shipments in transit left.
pub fn first_departure(deliveries: [Delivery], today: Day) -> Day? {
  claim every truck in deliveries {
    if truck.status(today) is :in_transit { result is some(left) and left <= truck.day }
  }

  deliveries.filter(each => each.status(today) is :in_transit).map(each => each.day).min()
}

// A surplus that came since then may be such a shipment, booked under a wrong number or none.
pub fn Delivery.is_suspect(self, first_left: Day?) -> Bool {
  @gap() < 0 and first_left is some(left) and @receipts.last() is some(last) and last.day >= left
}

// A shipment that both sides counted alike, and at which their running totals were the same.
pub data Agreement { shipment: Delivery, total: Quantity }

pub data Reconciliation {
  shipped: Quantity,
  received: Quantity,
  agreement: Agreement?,        // With none, they last agreed on the agreed date, at 0.
  differences: List<Delivery>,  // Everything after the agreement that the books differ on.
}

pub fn Reconciliation.agreed_total(self) -> Quantity { @agreement?.total else 0 }

pub spec fn has_distinct_numbers(shipments: [Shipment]) -> Bool {
  every i in 0..shipments.size {
    every j in 0..i {
      shipments[i].booking.number is none
        or shipments[i].booking.number != shipments[j].booking.number
    }
  }
}

spec fn is_on_its_way(shipment: Shipment, receipts: [Booking], today: Day) -> Bool {
  shipment.booking.number is not none
    and shipment.due >= today
    and every receipt in receipts { receipt.number != shipment.booking.number }
}

// What's on its way today, and due by `day`.
pub spec fn on_its_way(shipments: [Shipment], receipts: [Booking], today: Day, day: Day) -> Int {
  shipments.sum(each => if is_on_its_way(each, receipts, today) and each.due <= day {
    each.booking.quantity
  } else {
    0
  })
}

pub spec fn in_transit_by(deliveries: [Delivery], today: Day, day: Day) -> Int {
  deliveries.sum(
    each => if each.status(today) is :in_transit and each.origin is :supplier(due) and due <= day {
      each.shipped
    } else {
      0
    }
  )
}

pub spec fn in_transit(deliveries: [Delivery], today: Day) -> Int {
  deliveries.sum(each => if each.status(today) is :in_transit { each.shipped } else { 0 })
}

spec fn received_as(number: Text?, receipts: [Booking]) -> Int {
  receipts.sum(receipt => if receipt.number == number { receipt.quantity } else { 0 })
}

spec fn is_listed_if_it_differs(
  shipment: Shipment,
  receipts: [Booking],
  differences: [Delivery],
) -> Bool {
  number = shipment.booking.number
  received = received_as(number, receipts)
  number is none or received == shipment.booking.quantity or any each in differences {
    each.number == number
      and each.shipped == shipment.booking.quantity
      and each.received() == received
      and each.day == shipment.booking.day
      and knows_receipts(each, receipts)
  }
}

// What's missing in trucks with no receipt, beyond all that could account for them: a receipt with
// a wrong number or none, an overcount, or a write-off. A double booking accounts for nothing.
spec fn unaccounted_for(lines: [Delivery], today: Day) -> Int {
  lines.sum(line => match line.status(today) {
    :overdue => line.shipped - line.received()
    :booked_again => 0
    else => min(line.shipped - line.received(), 0)
  })
}

// Whether a line has a surplus, and a receipt that's late enough to be a truck that's in transit.
pub spec fn could_be(line: Delivery, truck: Delivery, today: Day) -> Bool {
  truck.status(today) is :in_transit
    and line.received() > line.shipped
    and line.receipts.last() is some(last)
    and last.day >= truck.day
}

// Both books are in the order that they were written, and no two shipments have the same number.
pub fn reconcile(shipments: [Shipment], receipts: [Booking], today: Day) -> Reconciliation {
  claim result.shipped == shipments.sum(shipment => shipment.booking.quantity)
  claim result.received == receipts.sum(receipt => receipt.quantity)

  // The differences explain the whole gap.
  claim result.differences.sum(each => each.shipped - each.received())
    == result.shipped - result.received

  // What's in transit is each shipment that's on its way, once, on its due date, and nothing else.
  claim if has_distinct_numbers(shipments) {
    every day: Day {
      in_transit_by(result.differences, today, day) == on_its_way(shipments, receipts, today, day)
    }
  }

  // Each shipment after the agreement that the sides count differently is listed, with both counts.
  claim if has_distinct_numbers(shipments) {
    every at, shipment in shipments {
      if at >= (result.agreement?.shipment.place else 0) {
        is_listed_if_it_differs(shipment, receipts, result.differences)
      }
    }
  }

  // No agreement, nor any run of them, settles a lost truck on the strength of a double booking.
  claim unaccounted_for(result.differences, today)
    >= unaccounted_for(pair_up(shipments, receipts), today)

  // Nor is a receipt settled if it could be a truck that's still counted as coming.
  claim every line in pair_up(shipments, receipts) {
    every truck in pair_up(shipments, receipts) {
      if could_be(line, truck, today) {
        result.differences.has(line) and result.differences.has(truck)
      }
    }
  }

  var deliveries = pair_up(shipments, receipts)
  spec paired = deliveries
  prove every day: Day {
    if has_distinct_numbers(shipments) {
      in_transit_by(paired, today, day) == on_its_way(shipments, receipts, today, day)
    }
  } by {
    if has_distinct_numbers(shipments) {
      same_goods_in_transit(paired[..shipments.size], shipments, receipts, today, day)
    }

    prove in_transit_by(paired[shipments.size..], today, day) == 0
  }

  deliveries.sort_by(delivery => delivery.place)
  settled = count_settled(deliveries, today)
  prove every day: Day {
    in_transit_by(deliveries[settled..], today, day) == in_transit_by(paired, today, day)
  } by {
    prove in_transit_by(deliveries, today, day) == in_transit_by(paired, today, day)
    prove in_transit_by(deliveries[..settled], today, day) == 0
  }

  prove every i in 0..shipments.size {
    if settled == 0 or i >= deliveries[settled - 1].place { deliveries[settled..].has(paired[i]) }
  }

  // What's settled cancels out, so the rest has the whole gap.
  prove deliveries[settled..].sum(each => each.shipped - each.received())
      == paired.sum(each => each.shipped - each.received()) by {
    prove deliveries.sum(each => each.shipped - each.received())
      == paired.sum(each => each.shipped - each.received())
  }

  prove unaccounted_for(deliveries[settled..], today) >= unaccounted_for(paired, today) by {
    prove unaccounted_for(deliveries, today) == unaccounted_for(paired, today)
  }

  total = deliveries[..settled].sum(delivery => delivery.shipped)
  Reconciliation {
    shipped: shipments.sum(shipment => shipment.booking.quantity),
    received: receipts.sum(receipt => receipt.quantity),
    agreement: if settled == 0 {
      none
    } else {
      Agreement { shipment: deliveries[settled - 1], total }
    },
    differences: deliveries[settled..].filter(delivery => delivery.status(today) != :agreed),
  }
}

spec fn stands_for(delivery: Delivery, shipment: Shipment) -> Bool {
  delivery.number == shipment.booking.number
    and delivery.day == shipment.booking.day
    and delivery.origin == :supplier(shipment.due)
    and delivery.shipped == shipment.booking.quantity
}

spec fn knows_receipts(delivery: Delivery, receipts: [Booking]) -> Bool {
  delivery.number is none
    or delivery.receipts.is_empty()
      == every receipt in receipts { receipt.number != delivery.number }
}

spec fn adds_up_receipts(delivery: Delivery, receipts: [Booking]) -> Bool {
  delivery.number is none or delivery.received() == received_as(delivery.number, receipts)
}

proof fn same_goods_in_transit(
  deliveries: [Delivery],
  shipments: [Shipment],
  receipts: [Booking],
  today: Day,
  day: Day,
) {
  require deliveries.size == shipments.size
  require every i in 0..shipments.size {
    stands_for(deliveries[i], shipments[i]) and knows_receipts(deliveries[i], receipts)
  }

  claim in_transit_by(deliveries, today, day) == on_its_way(shipments, receipts, today, day)

  last = shipments.size - 1
  if last >= 0 {
    same_goods_in_transit(deliveries[..last], shipments[..last], receipts, today, day)
  }
}

// Adds each receipt to the shipment with its number, so it doesn't matter if one truck overtakes
// another. A line that matches none is placed after the latest shipment that had arrived by then.
fn pair_up(shipments: [Shipment], receipts: [Booking]) -> List<Delivery> {
  claim result.sum(each => each.shipped - each.received())
    == shipments.sum(shipment => shipment.booking.quantity) - receipts.sum(each => each.quantity)
  claim result.size >= shipments.size
  claim every i in shipments.size..result.size { result[i].origin is :manufacturer }
  claim every i in 0..shipments.size { stands_for(result[i], shipments[i]) }
  claim if has_distinct_numbers(shipments) {
    every i in 0..shipments.size { knows_receipts(result[i], receipts) }
  }

  claim every i in 0..shipments.size { result[i].place == i + 1 }
  claim if has_distinct_numbers(shipments) {
    every i in 0..shipments.size { adds_up_receipts(result[i], receipts) }
  }

  var deliveries = List<Delivery>(), indexes = Map<Text, Size>()
  deliveries.reserve(shipments.size)
  indexes.reserve(shipments.size)
  for at, shipment in shipments {
    invariant every key, i in indexes { i < at and shipments[i].booking.number == key }
    invariant every i in 0..at {
      if shipments[i].booking.number is some(key) { indexes.has(key) }
    }

    Booking { number, day, quantity } = shipment.booking
    origin = Origin.supplier(shipment.due)
    deliveries.push(Delivery { origin, number, day, shipped: quantity, place: at + 1 })
    if number is some(known) { indexes[known] = at }
  }

  var latest: Size = 0
  for at, Booking { number, day, quantity } in receipts {
    invariant every i in 0..shipments.size { stands_for(deliveries[i], shipments[i]) }
    invariant if has_distinct_numbers(shipments) {
      every i in 0..shipments.size { knows_receipts(deliveries[i], receipts[..at]) }
    }

    invariant if has_distinct_numbers(shipments) {
      every i in 0..shipments.size { adds_up_receipts(deliveries[i], receipts[..at]) }
    }

    if number is some(known) and indexes.get(known) is some(index) {
      edit shipment = deliveries[index]

      // Most shipments get just one receipt, and a list would start with room for several.
      if shipment.receipts.is_empty() { shipment.receipts.reserve_exact(1) }
      shipment.receipts.push(Receipt { day, total: shipment.received() + quantity, position: at })
      latest = max(latest, shipment.place)
    } else {
      receipt = Receipt { day, total: quantity, position: at }
      deliveries.push(Delivery {
        origin: :manufacturer,
        number,
        day,
        receipts: [receipt],
        place: latest,
      })
    }
  }

  deliveries
}

// Returns how many deliveries there are up to and including the last one on which the sides agreed.
// That's a shipment which they count alike, where their totals match, and to which none of the four
// objections below applies.
fn count_settled(deliveries: [Delivery], today: Day) -> Size {
  claim result <= deliveries.size
  claim deliveries[..result].sum(each => each.shipped - each.received()) == 0
  claim every each in deliveries[..result] { each.status(today) != :in_transit }
  claim unaccounted_for(deliveries[..result], today) <= 0
  claim every line in deliveries[..result] {
    every truck in deliveries { not could_be(line, truck, today) }
  }

  end = min(count_before_transit(deliveries, today), count_before_suspect(deliveries, today))
  var settled = 0, gap: Quantity = 0, surpluses = Surpluses {}, stretch = Stretch {}
  for at, delivery in deliveries[..end] {
    invariant gap == deliveries[..at].sum(each => each.shipped - each.received())
    invariant unaccounted_for(deliveries[..at], today) <= gap + stretch.double_booked
    invariant stretch.has_overdue or unaccounted_for(deliveries[..at], today) <= 0

    status = delivery.status(today)
    gap += delivery.gap()
    surpluses.add(delivery)
    stretch.add(status, delivery.gap())

    if status is not :agreed or gap != 0 { continue }
    if surpluses.any_booked_after(delivery) or stretch.may_hide_a_lost_truck() { continue }
    settled = at + 1
    stretch = Stretch {}
  }

  settled
}

// First objection: a miscount could cancel out a shipment in transit, so no agreement follows one.
fn count_before_transit(deliveries: [Delivery], today: Day) -> Size {
  deliveries.find_where(each => each.status(today) is :in_transit) else deliveries.size
}

// Second objection: a receipt that may be a shipment in transit would count twice if it were
// settled, so no agreement follows one of those either.
fn count_before_suspect(deliveries: [Delivery], today: Day) -> Size {
  first_left = first_departure(deliveries, today)
  deliveries.find_where(each => each.is_suspect(first_left)) else deliveries.size
}

// Third objection: a surplus that was only booked after a shipment's receipt can't have made the
// totals match at that shipment.
type Surpluses { last_position: Size? = none }

fn Surpluses.add(edit self, line: Delivery) {
  if line.gap() < 0 and line.receipts.last() is some(last) {
    @last_position = max(last.position, @last_position else last.position)
  }
}

fn Surpluses.any_booked_after(self, shipment: Delivery) -> Bool {
  @last_position is some(position) and shipment.receipts.all(each => each.position < position)
}

// Fourth objection: a double booking that hasn't been taken off may stand in for a shipment that
// has no receipt. That's judged on the stretch of lines since the previous agreement.
type Stretch { has_overdue: Bool = false, double_booked: Quantity = 0 }

fn Stretch.add(edit self, status: Status, gap: Quantity) {
  match status {
    :overdue => @has_overdue = true
    :booked_again => @double_booked -= gap
    :manufacturer_correction => @double_booked -= max(gap, 0)
    else => {}
  }
}

fn Stretch.may_hide_a_lost_truck(self) -> Bool { @has_overdue and @double_booked > 0 }
