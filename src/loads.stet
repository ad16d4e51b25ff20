// Works out how many packs the supplier has to ship, and the last day on which each can leave.

import ./calendar { Day }
import ./forecast { Supply }
import ./parts { Part }
import ./schedule { Point, Quantity, Schedule }
import ./sheets { Pack }

// The packs that leave together.
pub data Load {
  pickup: Day?,  // With none, no pickup is soon enough.
  quantity: Quantity,
  needed: Day,  // When its first pack is needed.
}

// Returns what's required beyond the goods in transit that are due, for today and for each later
// day on which that's more than ever before. No other day can be the first that's short.
pub fn peak_needs(demand: Schedule, supply: Supply, today: Day) -> List<Point> {
  var highest = demand.total_by(today) - supply.in_transit_by(today)
  var peaks: List<Point> = [Point { day: today, total: highest }]
  for point in demand.points {
    if point.day <= today { continue }
    total = demand.total_by(point.day) - supply.in_transit_by(point.day)
    if total > highest {
      peaks.push(Point { day: point.day, total })
      highest = total
    }
  }

  peaks
}

// Returns the loads that meet every peak, if `arrived` is here today.
pub fn loads(peaks: [Point], arrived: Quantity, part: Part, today: Day) -> List<Load> {
  var found = List<Load>(), covered = arrived, earliest = today
  for peak in peaks {
    if peak.total <= covered { continue }
    quantity = in_whole_packs(peak.total - covered, part.pack)
    covered += quantity

    // A shipment is due on a working day, so it has to be here by the last one.
    leave_by = part.calendar.last_working_day(peak.day) - part.transit_days
    pickup = part.calendar.last_pickup(part.pickup_days, earliest, leave_by)
    if pickup is some(day) { earliest = day + 1 }

    // With no later pickup, these packs go with the ones before.
    if pickup is none and not found.is_empty() {
      found[found.size - 1].quantity += quantity
    } else {
      found.push(Load { pickup, quantity, needed: peak.day })
    }
  }

  found
}

fn in_whole_packs(pieces: Quantity, pack: Pack) -> Quantity { pieces + (-pieces).floor_mod(pack) }
