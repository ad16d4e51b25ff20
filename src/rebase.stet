// Sets both schedules side by side, as running totals since the last agreed shipment.

import ./assess { Assessment }
import ./calendar { Day }
import ./forecast { coming }
import ./schedule { Quantity, Schedule }

// A schedule's total is none before its first line.
pub data Line { day: Day, required: Quantity?, promised: Quantity?, expected: Quantity }

// Returns a line for today, and for each later day on which something is due.
pub fn rebase(assessment: Assessment) -> List<Line> {
  // Both sides lose the same agreed total, so rebasing moves no day's balance.
  claim every line in result {
    if line.required is some(required) {
      line.expected - required
        == assessment.supply.surely_arrived
          + coming(assessment.supply, line.day)
          - assessment.demand.schedule.total_by(line.day)
    }
  }

  Assessment { part, today, books, demand, supply, .. } = assessment
  var days = (demand.schedule.points + part.promises.points).map(point => point.day)
  days.append(supply.in_transit.map(arrival => arrival.day))
  days.retain(day => day > today)
  days.push(today)
  days.sort()
  days.dedup()

  base = books.agreed_total()
  days.map(day => Line {
    day,
    required: total_above(base, demand.schedule, day),
    promised: total_above(base, part.promises, day),
    expected: supply.surely_arrived + supply.coming_by(day) - base,
  })
}

fn total_above(base: Quantity, schedule: Schedule, day: Day) -> Quantity? {
  if schedule.has_begun(day) { schedule.total_by(day) - base } else { none }
}
