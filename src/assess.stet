// Puts together all that a planner is told about one part.

import ./calendar { Day }
import ./demand { Demand, is_inside_a_period, required_by, shows_every_change }
import ./disputes { only_in_transit, still_missing }
import ./forecast { Shortage, Supply, coming, due_by, first_shortage, promised }
import ./parts { Part }
import ./reconcile { Reconciliation, has_distinct_numbers, on_its_way, reconcile }
import ./schedule { Quantity }

pub data Assessment {
  part: Part,
  today: Day,
  books: Reconciliation,
  demand: Demand,
  supply: Supply,
  shortage: Shortage?,       // The first, going by the lower count of what has arrived.
  real_shortage: Shortage?,  // The first that remains even if the higher count is right.
}

pub table Verdict | label: Str {
  short           | "short"
  disputed        | "disputed"
  covered         | "covered"
  no_demand       | "no demand"
}

// The claims below go from a part's history to what the planner is told, so they also cover what's
// passed from one calculation to the next.

spec fn shipped(part: Part) -> Int { part.shipments.sum(shipment => shipment.booking.quantity) }

spec fn received(part: Part) -> Int { part.receipts.sum(receipt => receipt.quantity) }

spec fn on_the_road(part: Part, today: Day) -> Int {
  on_its_way(part.shipments, part.receipts, today, Int.max_value())
}

// The highest total that anyone's figures reach by `day`.
spec fn at_best(part: Part, today: Day, day: Day) -> Int {
  max(max(received(part) + on_the_road(part, today), shipped(part)), part.promises.total_by(day))
}

// How much more is required by `day` than will have come, if `arrived` is here today.
spec fn lacking(part: Part, arrived: Int, today: Day, day: Day) -> Int {
  sent = max(shipped(part), arrived + on_the_road(part, today))
  required_by(part.releases, day)
    - arrived
    - on_its_way(part.shipments, part.receipts, today, day)
    - promised(part.promises, sent, today, day)
}

spec fn is_first_shortage(found: Shortage?, part: Part, arrived: Int, today: Day) -> Bool {
  first = found else return every day: Day {
    if day >= today { lacking(part, arrived, today, day) <= 0 }
  }

  first.day >= today
    and first.quantity > 0
    and first.quantity == lacking(part, arrived, today, first.day)
    and every day: Day {
      if today <= day < first.day { lacking(part, arrived, today, day) <= 0 }
    }
}

pub fn assess(take part: Part, today: Day) -> Assessment {
  require every release in part.releases { release.issued <= today }
  claim result.part == old part and result.today == today

  // Each date is the first that's short, by its count of what has arrived.
  claim if has_distinct_numbers(result.part.shipments) and not result.part.releases.is_empty() {
    is_first_shortage(result.shortage, result.part, result.supply.surely_arrived, today)
      and is_first_shortage(result.real_shortage, result.part, result.supply.maybe_arrived, today)
  }

  claim if result.part.releases.is_empty() { result.shortage is none }

  // The shipping plan starts from what's required, and from each shipment in transit, once.
  claim every day: Day {
    if day >= today {
      result.demand.schedule.total_by(day) == required_by(result.part.releases, day)
    }
  }

  claim if has_distinct_numbers(result.part.shipments) {
    every day: Day {
      due_by(result.supply.in_transit, day)
        == on_its_way(result.part.shipments, result.part.receipts, today, day)
    }
  }

  // The lower count has nothing that wasn't received, is on the road, or is missing from a
  // shipment.
  claim result.supply.surely_arrived <= received(result.part)
  claim if has_distinct_numbers(result.part.shipments) {
    every day: Day {
      result.supply.surely_arrived + max(still_missing(result.books.differences, today, day), 0)
        <= shipped(result.part) - on_the_road(result.part, today)
    }
  }

  // The higher count gives each side its due, so a real shortage isn't just a dispute.
  claim if has_distinct_numbers(result.part.shipments) {
    max(received(result.part), shipped(result.part)) - on_the_road(result.part, today)
      <= result.supply.maybe_arrived
      <= max(received(result.part), shipped(result.part) - on_the_road(result.part, today))
  }

  // A promise is a running total. So if more is required than was promised, and than either book
  // can account for, no recount will help, and the part is really short.
  claim if has_distinct_numbers(result.part.shipments) and not result.part.releases.is_empty() {
    every day: Day {
      if day >= today
          and required_by(result.part.releases, day) > at_best(result.part, today, day) {
        result.real_shortage is some(real) and real.day <= day
      }
    }
  }

  // Goods in transit alone never make a dispute.
  claim if only_in_transit(result.books.differences, today) {
    result.supply.surely_arrived == received(result.part)
      and result.supply.maybe_arrived == received(result.part)
  }

  claim result.books == reconcile(result.part.shipments, result.part.receipts, today)
  claim shows_every_change(
    result.demand.changes, result.part.releases, result.part.no_change_days, today,
  )
  claim every change in result.demand.changes {
    change.quantity != 0
      and is_inside_a_period(change, result.part.releases, result.part.no_change_days, today)
  }

  // A dispute can only bring the date that's shown forward. It never hides a real shortage.
  claim if result.real_shortage is some(real) {
    result.shortage is some(first) and first.day <= real.day
  }

  books = reconcile(part.shipments, part.receipts, today)
  demand = Demand(part.releases, part.receipts, part.no_change_days, today)
  supply = Supply(books, part.promises, today)
  prove reconcile.in_transit(books.differences, today)
    == reconcile.in_transit_by(books.differences, today, Int.max_value())

  // With no demand, nothing is short, even if returns have taken a total below 0.
  if part.releases.is_empty() {
    return Assessment { part, today, books, demand, supply, shortage: none, real_shortage: none }
  }

  shortage = first_shortage(demand.schedule, supply.surely_arrived, supply, today)
  higher = supply.by_higher_count()
  real_shortage = first_shortage(demand.schedule, higher.maybe_arrived, higher, today)
  prove every day: Day {
    if has_distinct_numbers(part.shipments) {
      higher.maybe_arrived + coming(higher, day) <= at_best(part, today, day)
    }
  }

  Assessment { part, today, books, demand, supply, shortage, real_shortage }
}

pub fn Assessment.verdict(self) -> Verdict {
  if @real_shortage is not none { return :short }
  if @shortage is not none { return :disputed }
  if @part.releases.is_empty() { :no_demand } else { :covered }
}

pub fn Assessment.needs_attention(self) -> Bool {
  @shortage is not none or not @demand.changes.is_empty()
}

pub fn Assessment.in_transit(self) -> Quantity {
  @supply.in_transit.sum(arrival => arrival.quantity)
}

// The part of the gap between the totals that goods in transit don't explain. It's positive if the
// supplier counts more.
pub fn Assessment.disputed(self) -> Quantity { @books.shipped - @books.received - @in_transit() }

// The parts that run short come first, the soonest at the top.
pub fn assess_all(take parts: List<Part>, today: Day) -> List<Assessment> {
  var assessments = List<Assessment>()
  for part in take parts { assessments.push(assess(part, today)) }
  assessments.sort_by(each => (each.shortage?.day else Int.max_value(), not each.needs_attention()))
  assessments
}
