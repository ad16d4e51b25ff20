// Works out how many packs the supplier has to ship, and the last day on which each can leave.

import ./calendar { Day }
import ./forecast { Supply, due_by }
import ./parts { Part }
import ./schedule { Point, Quantity, Schedule }
import ./sheets { Pack }

// The packs that leave together.
pub data Load {
  pickup: Day?,  // With none, no pickup is soon enough.
  quantity: Quantity,
  needed: Day,          // When its first pack is needed.
  really_needed: Day?,  // The same by the higher count, which may not need this load at all.
}

// What's required by `day`, beyond the goods in transit that are due by then.
spec fn need(demand: Schedule, supply: Supply, day: Day) -> Int {
  demand.total_by(day) - due_by(supply.in_transit, day)
}

spec fn are_peaks(peaks: [Point], demand: Schedule, supply: Supply, today: Day) -> Bool {
  every peak in peaks {
    peak.day >= today and peak.total == need(demand, supply, peak.day)
  }
    and every i in 0..peaks.size {
      every j in 0..i {
        peaks[j].day < peaks[i].day and peaks[j].total < peaks[i].total
      }
    }
}

spec fn is_within_a_peak(peaks: [Point], total: Int, day: Day) -> Bool {
  any peak in peaks { peak.day <= day and total <= peak.total }
}

// Returns what's required beyond the goods in transit that are due, for today and for each later
// day on which that's more than ever before. No other day can be the first that's short.
fn peak_needs(demand: Schedule, supply: Supply, today: Day) -> List<Point> {
  claim are_peaks(result, demand, supply, today)
  claim every day: Day {
    if day >= today { is_within_a_peak(result, need(demand, supply, day), day) }
  }

  prove every earlier: Day {
    every later: Day {
      if earlier <= later {
        due_by(supply.in_transit, earlier) <= due_by(supply.in_transit, later)
      }
    }
  }

  var highest = demand.total_by(today) - supply.in_transit_by(today)
  var peaks: List<Point> = [Point { day: today, total: highest }]
  for at, point in demand.points {
    invariant are_peaks(peaks, demand, supply, today)
    invariant peaks.size > 0 and peaks[0].day == today and highest == peaks[peaks.size - 1].total
    invariant every peak in peaks {
      peak.day == today or at > 0 and peak.day <= demand.points[at - 1].day
    }

    invariant every passed in demand.points[..at] {
      if passed.day > today {
        is_within_a_peak(peaks, need(demand, supply, passed.day), passed.day)
      }
    }

    if point.day <= today { continue }
    total = demand.total_by(point.day) - supply.in_transit_by(point.day)
    if total > highest {
      peaks.push(Point { day: point.day, total })
      highest = total
    }
  }

  peaks
}

fn first_above(peaks: [Point], covered: Quantity) -> Day? {
  peaks.get(peaks.partition_point(peak => peak.total <= covered))?.day
}

// Returns the loads that leave no day short by the lower count.
pub fn loads(demand: Schedule, supply: Supply, part: Part, today: Day) -> List<Load> {
  peaks = peak_needs(demand, supply, today)
  var found = List<Load>(), asked: Quantity = 0, earliest = today
  for peak in peaks {
    missing = peak.total - supply.surely_arrived - asked
    if missing <= 0 { continue }
    quantity = in_whole_packs(missing, part.pack)

    // A shipment is due on a working day, so it has to be here by the last one.
    leave_by = part.calendar.last_working_day(peak.day) - part.transit_days
    pickup = part.calendar.last_pickup(part.pickup_days, earliest, leave_by)
    if pickup is some(day) { earliest = day + 1 }

    // With no later pickup, these packs go with the ones before.
    if pickup is none and not found.is_empty() {
      found[found.size - 1].quantity += quantity
    } else {
      really_needed = first_above(peaks, supply.maybe_arrived + asked)
      found.push(Load { pickup, quantity, needed: peak.day, really_needed })
    }

    asked += quantity
  }

  found
}

fn in_whole_packs(pieces: Quantity, pack: Pack) -> Quantity { pieces + (-pieces).floor_mod(pack) }
