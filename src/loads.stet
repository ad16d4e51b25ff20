// Works out how many packs the supplier has to ship, and the last day on which each can leave.

import ./calendar { Day }
import ./forecast { Supply }
import ./parts { Part }
import ./schedule { Point, Quantity, Schedule }
import ./sheets { Pack }

// The packs that leave together.
pub data Load {
  pickup: Day?,  // With none, no pickup is soon enough.
  quantity: Quantity,
  needed: Day,          // When its first pack is needed.
  really_needed: Day?,  // The same by the higher count, which may not need this load at all.
}

// Returns what's required beyond the goods in transit that are due, for today and for each later
// day on which that's more than ever before. No other day can be the first that's short.
fn peak_needs(demand: Schedule, supply: Supply, today: Day) -> List<Point> {
  var highest = demand.total_by(today) - supply.in_transit_by(today)
  var peaks: List<Point> = [Point { day: today, total: highest }]
  for point in demand.points {
    if point.day <= today { continue }
    total = demand.total_by(point.day) - supply.in_transit_by(point.day)
    if total > highest {
      peaks.push(Point { day: point.day, total })
      highest = total
    }
  }

  peaks
}

fn first_above(peaks: [Point], covered: Quantity) -> Day? {
  peaks.get(peaks.partition_point(peak => peak.total <= covered))?.day
}

// Returns the loads that leave no day short by the lower count.
pub fn loads(demand: Schedule, supply: Supply, part: Part, today: Day) -> List<Load> {
  peaks = peak_needs(demand, supply, today)
  var found = List<Load>(), asked: Quantity = 0, earliest = today
  for peak in peaks {
    missing = peak.total - supply.surely_arrived - asked
    if missing <= 0 { continue }
    quantity = in_whole_packs(missing, part.pack)

    // A shipment is due on a working day, so it has to be here by the last one.
    leave_by = part.calendar.last_working_day(peak.day) - part.transit_days
    pickup = part.calendar.last_pickup(part.pickup_days, earliest, leave_by)
    if pickup is some(day) { earliest = day + 1 }

    // With no later pickup, these packs go with the ones before.
    if pickup is none and not found.is_empty() {
      found[found.size - 1].quantity += quantity
    } else {
      really_needed = first_above(peaks, supply.maybe_arrived + asked)
      found.push(Load { pickup, quantity, needed: peak.day, really_needed })
    }

    asked += quantity
  }

  found
}

fn in_whole_packs(pieces: Quantity, pack: Pack) -> Quantity { pieces + (-pieces).floor_mod(pack) }
