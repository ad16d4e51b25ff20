// Puts together all that a planner is told about one part.

import ./calendar { Day }
import ./demand { Demand }
import ./forecast { Shortage, Supply, first_shortage }
import ./parts { Part }
import ./reconcile { Reconciliation, reconcile }
import ./schedule { Quantity }

pub data Assessment {
  part: Part,
  today: Day,
  books: Reconciliation,
  demand: Demand,
  supply: Supply,
  shortage: Shortage?,       // The first, going by the lower count of what has arrived.
  real_shortage: Shortage?,  // The first that remains even if the higher count is right.
}

pub table Verdict | label: Str {
  short           | "short"
  disputed        | "disputed"
  covered         | "covered"
  no_demand       | "no demand"
}

pub fn assess(take part: Part, today: Day) -> Assessment {
  // A dispute can only bring the date that's shown forward. It never hides a real shortage.
  claim if result.real_shortage is some(real) {
    result.shortage is some(first) and first.day <= real.day
  }

  books = reconcile(part.shipments, part.receipts, today)
  demand = Demand(part.releases, part.receipts, part.no_change_days, today)
  supply = Supply(books, part.promises, today)

  // With no demand, nothing is short, even if returns have taken a total below 0.
  if part.releases.is_empty() {
    return Assessment { part, today, books, demand, supply, shortage: none, real_shortage: none }
  }

  shortage = first_shortage(demand.schedule, supply.surely_arrived, supply, today)
  real_shortage = first_shortage(demand.schedule, supply.maybe_arrived, supply, today)
  Assessment { part, today, books, demand, supply, shortage, real_shortage }
}

pub fn Assessment.verdict(self) -> Verdict {
  if @real_shortage is not none { return :short }
  if @shortage is not none { return :disputed }
  if @part.releases.is_empty() { :no_demand } else { :covered }
}

pub fn Assessment.needs_attention(self) -> Bool {
  @shortage is not none or not @demand.changes.is_empty()
}

pub fn Assessment.in_transit(self) -> Quantity {
  @supply.in_transit.sum(arrival => arrival.quantity)
}

// The part of the gap between the totals that goods in transit don't explain. It's positive if the
// supplier counts more.
pub fn Assessment.disputed(self) -> Quantity { @books.shipped - @books.received - @in_transit() }

// The parts that run short come first, the soonest at the top.
pub fn assess_all(take parts: List<Part>, today: Day) -> List<Assessment> {
  var assessments = List<Assessment>()
  for part in take parts { assessments.push(assess(part, today)) }
  assessments.sort_by(each => (each.shortage?.day else Int.max_value(), not each.needs_attention()))
  assessments
}
