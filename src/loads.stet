// Works out how many packs the supplier has to ship, and the last day on which each can leave.

part proofs/loads

import ./calendar { Day }
import ./forecast { Supply, due_by }
import ./parts { Part }
import ./pickups { Capacity, last_day_to_leave, packs_for, room }
import ./schedule { Point, Quantity, Schedule }
import ./sheets { PackCount }

// The packs that leave together.
pub data Load {
  pickup: Day?,  // With none, it goes by express, as each pickup is either too late or full.
  quantity: Quantity,
  needed: Day,          // When its first pack is needed.
  really_needed: Day?,  // The same by the higher count, which may not need this load at all.
}

// What's required by `day`, beyond the goods in transit that are due by then.
spec fn need(demand: Schedule, supply: Supply, day: Day) -> Int {
  demand.total_by(day) - due_by(supply.in_transit, day)
}

spec fn are_peaks(peaks: [Point], demand: Schedule, supply: Supply, today: Day) -> Bool {
  every peak in peaks {
    peak.day >= today and peak.total == need(demand, supply, peak.day)
  }
    and every i in 0..peaks.size {
      every j in 0..i {
        peaks[j].day < peaks[i].day and peaks[j].total < peaks[i].total
      }
    }
}

spec fn is_within_a_peak(peaks: [Point], total: Int, day: Day) -> Bool {
  any peak in peaks { peak.day <= day and total <= peak.total }
}

// Returns what's required beyond the goods in transit that are due, for today and for each later
// day on which that's more than ever before. No other day can be the first that's short.
fn peak_needs(demand: Schedule, supply: Supply, today: Day) -> List<Point> {
  claim are_peaks(result, demand, supply, today)
  claim every day: Day {
    if day >= today { is_within_a_peak(result, need(demand, supply, day), day) }
  }

  prove every earlier: Day {
    every later: Day {
      if earlier <= later {
        due_by(supply.in_transit, earlier) <= due_by(supply.in_transit, later)
      }
    }
  }

  var highest = demand.total_by(today) - supply.in_transit_by(today)
  var peaks: List<Point> = [Point { day: today, total: highest }]
  for at, point in demand.points {
    invariant peaks.size > 0 and peaks[0].day == today and highest == peaks[peaks.size - 1].total
    invariant every peak in peaks {
      peak.day == today or at > 0 and peak.day <= demand.points[at - 1].day
    }

    invariant every passed in demand.points[..at] {
      if passed.day > today {
        is_within_a_peak(peaks, need(demand, supply, passed.day), passed.day)
      }
    }

    if point.day <= today { continue }
    total = demand.total_by(point.day) - supply.in_transit_by(point.day)
    if total > highest {
      peaks.push(Point { day: point.day, total })
      highest = total
    }
  }

  peaks
}

fn first_above(peaks: [Point], covered: Quantity) -> Day? {
  peaks.get(peaks.partition_point(peak => peak.total <= covered))?.day
}

pub spec fn pieces(loads: [Load]) -> Int { loads.sum(load => load.quantity) }

spec fn needed_by(loads: [Load], day: Day) -> Int {
  loads.sum(load => if load.needed <= day { load.quantity } else { 0 })
}

// If each load comes on the day that it's needed, no day is short by the lower count.
pub spec fn leave_no_day_short(
  loads: [Load],
  demand: Schedule,
  supply: Supply,
  today: Day,
) -> Bool {
  every day: Day {
    if day >= today {
      need(demand, supply, day) <= supply.surely_arrived + needed_by(loads, day)
    }
  }
}

// A shipment is due on the first working day after its time in transit.
spec fn is_in_time(part: Part, leaves: Day, needed: Day) -> Bool {
  part.calendar.has_pickup(part.pickup_days, leaves) and any due: Day {
    leaves + part.transit_days <= due <= needed and part.calendar.is_working(due)
  }
}

// Only the first load may go without a pickup, and the others follow by date.
pub spec fn are_in_time(loads: [Load], part: Part, today: Day) -> Bool {
  every at, load in loads {
    if load.pickup is some(day) {
      day >= next_chance(loads[..at], today) and day >= today and is_in_time(part, day, load.needed)
    } else {
      at == 0
    }
  }
}

// The first day that's later than all of these loads' pickups.
spec fn next_chance(loads: [Load], today: Day) -> Int {
  if loads.size > 0 and loads[loads.size - 1].pickup is some(day) { day + 1 } else { today }
}

spec fn is_too_late(part: Part, from: Int, needed: Day) -> Bool {
  every leaves: Day {
    if leaves >= from { not is_in_time(part, leaves, needed) }
  }
}

// What has left today counts too. The plan's express freight isn't a pickup, so it has no limit.
pub spec fn fit_their_trucks(loads: [Load], part: Part, today: Day) -> Bool {
  every load in loads {
    if load.pickup is some(day) and part.max_packs is some(most) {
      load.quantity <= room(part, most, day, today) * part.pack
    }
  }
}

// With a pack less than `asked`, some day is short that no pickup is in time for, from `from` on.
spec fn cannot_wait(
  asked: Int,
  from: Int,
  demand: Schedule,
  supply: Supply,
  part: Part,
  today: Day,
) -> Bool {
  any day: Day {
    day >= today
      and need(demand, supply, day) > supply.surely_arrived + asked - part.pack
      and is_too_late(part, from, day)
  }
}

// No pack could be left out or leave later, even if a truck held any number.
spec fn none_can_wait(
  loads: [Load],
  demand: Schedule,
  supply: Supply,
  part: Part,
  today: Day,
) -> Bool {
  every at in 0..loads.size {
    cannot_wait(
      pieces(loads[..at + 1]),
      next_chance(loads[..at + 1], today),
      demand,
      supply,
      part,
      today,
    )
  }
}

// Returns `from`, or the day after if that's today and its truck has already left full.
spec fn with_room(from: Int, part: Part, today: Day) -> Int {
  is_full = part.max_packs is some(most) and room(part, most, today, today) == 0
  if from == today and is_full { today + 1 } else { from }
}

spec fn fills_next_pickup(load: Load, part: Part, from: Int, today: Day) -> Bool {
  part.max_packs is some(most)
    and load.pickup is some(leaves)
    and load.quantity == room(part, most, leaves, today) * part.pack
    and every day: Day {
      if from <= day < leaves { not part.calendar.has_pickup(part.pickup_days, day) }
    }
}

// Take a pack off any load, and some day is short that no later pickup is in time for. Or else the
// very next pickup is full, with a load of which the same is true. So no pack can be left out, or
// leave later.
pub spec fn have_no_slack(
  loads: [Load],
  demand: Schedule,
  supply: Supply,
  part: Part,
  today: Day,
) -> Bool {
  every at in 0..loads.size {
    from = with_room(next_chance(loads[..at + 1], today), part, today)
    (at + 1 < loads.size and fills_next_pickup(loads[at + 1], part, from, today))
      or cannot_wait(pieces(loads[..at + 1]), from, demand, supply, part, today)
  }
}

spec fn is_first_short(
  found: Day?,
  covered: Int,
  demand: Schedule,
  supply: Supply,
  today: Day,
) -> Bool {
  first = found else return every day: Day {
    if day >= today { need(demand, supply, day) <= covered }
  }

  first >= today and need(demand, supply, first) > covered and every day: Day {
    if today <= day < first { need(demand, supply, day) <= covered }
  }
}

// Each load's two dates are the first days that are short with only the earlier loads.
pub spec fn are_dated(loads: [Load], demand: Schedule, supply: Supply, today: Day) -> Bool {
  every at, load in loads {
    is_first_short(load.needed, supply.surely_arrived + pieces(loads[..at]), demand, supply, today)
      and is_first_short(
        load.really_needed,
        supply.maybe_arrived + pieces(loads[..at]),
        demand,
        supply,
        today,
      )
  }
}

// Returns the loads that leave no day short by the lower count.
pub fn loads(demand: Schedule, supply: Supply, part: Part, today: Day) -> List<Load> {
  claim leave_no_day_short(result, demand, supply, today)
  claim are_in_time(result, part, today)
  claim have_no_slack(result, demand, supply, part, today)
  claim are_dated(result, demand, supply, today)
  claim every load in result { load.quantity > 0 and load.quantity % part.pack == 0 }
  claim fit_their_trucks(result, part, today)

  // A limit that no pickup exceeds changes nothing.
  claim if fit_their_trucks(unlimited_loads(demand, supply, part, today), part, today) {
    result == unlimited_loads(demand, supply, part, today)
  }

  unlimited = unlimited_loads(demand, supply, part, today)
  max_packs = part.max_packs else return unlimited

  spec job = Job { demand, supply, part, today }
  proof unlimited_are_waiting(unlimited, unlimited.size, job)
  spec enough = unlimited
  found = spread(unlimited, max_packs, demand, supply, part, today)
  proof spread_keep_the_rules(found, job)
  proof dated_leave_no_day_short(found, enough, job)
  found
}

// Puts each pack on the last pickup that's in time for it, however full that is.
fn unlimited_loads(demand: Schedule, supply: Supply, part: Part, today: Day) -> List<Load> {
  claim leave_no_day_short(result, demand, supply, today)
  claim are_in_time(result, part, today)
  claim none_can_wait(result, demand, supply, part, today)
  claim are_dated(result, demand, supply, today)
  claim every load in result { load.quantity > 0 and load.quantity % part.pack == 0 }

  peaks = peak_needs(demand, supply, today)
  var found = List<Load>(), asked: Quantity = 0, earliest = today
  for at, peak in peaks {
    invariant asked == pieces(found) and earliest == next_chance(found, today) and earliest >= today
    invariant every load in found { load.quantity > 0 and load.quantity % part.pack == 0 }
    invariant every load in found { at > 0 and load.needed <= peaks[at - 1].day }
    invariant every passed in peaks[..at] { passed.total <= supply.surely_arrived + asked }
    invariant every passed in peaks[..at] {
      every day: Day {
        if day >= passed.day {
          passed.total <= supply.surely_arrived + needed_by(found, day)
        }
      }
    }

    invariant are_in_time(found, part, today)
    invariant none_can_wait(found, demand, supply, part, today)
    invariant are_dated(found, demand, supply, today)

    missing = peak.total - supply.surely_arrived - asked
    if missing <= 0 { continue }
    quantity = packs_for(missing, part.pack) * part.pack

    leave_by = last_day_to_leave(part, peak.day)
    pickup = part.calendar.last_pickup(part.pickup_days, earliest, leave_by)
    if pickup is some(day) { earliest = day + 1 }

    // With no later pickup, these packs go with the ones before.
    if pickup is none and not found.is_empty() {
      found[found.size - 1].quantity += quantity
    } else {
      really_needed = first_above(peaks, supply.maybe_arrived + asked)
      found.push(Load { pickup, quantity, needed: peak.day, really_needed })
    }

    asked += quantity
  }

  found
}

// Works back from the last load, and moves the packs that don't fit to the pickup before.
fn spread(
  take waiting: List<Load>,
  max_packs: PackCount,
  demand: Schedule,
  supply: Supply,
  part: Part,
  today: Day,
) -> List<Load> {
  spec job = Job { demand, supply, part, today }
  proved require part.max_packs == max_packs
    and are_waiting(waiting, job)
    and meet(waiting, [], job)
  claim are_spread(result, job) and pieces(result) == pieces(old waiting)
  claim if fit_their_trucks(old waiting, part, today) { result == old waiting }

  capacity = Capacity(part, max_packs, today)
  peaks = peak_needs(demand, supply, today)
  var placed = List<Load>(), earlier = waiting.sum(load => load.quantity)
  spec total = earlier
  while waiting.pop() is some(load) {
    invariant earlier == pieces(waiting) and earlier + pieces(placed) == total
    invariant are_waiting(waiting, job)
    invariant meet(waiting, placed, job)
    invariant are_placed(placed, earlier, job)
    invariant if fit_their_trucks(old waiting, part, today) {
      waiting + placed.reversed() == old waiting
    }

    if load.pickup is some(day) and load.quantity > capacity.on(day) * part.pack {
      truckload = capacity.on(day) * part.pack
      if truckload > 0 {
        earlier -= truckload
        full = Load {
          pickup: day,
          quantity: truckload,
          needed: first_above(peaks, supply.surely_arrived + earlier)
            else panic("every pack is needed"),
          really_needed: first_above(peaks, supply.maybe_arrived + earlier),
        }

        proof full_truck_is_right(full, load, earlier, job)
        prove is_placed(full, earlier, placed.last(), job)
        placed.push(full)
      }

      // The packs that are needed first move, so they keep the load's dates. With no pickup left,
      // they go by express.
      pickup = part.calendar.last_pickup(part.pickup_days, today, day - 1)
      moved = Load { ..load, pickup, quantity: load.quantity - truckload }
      prove can_follow(waiting, moved, job)
      add_load(edit waiting, moved)
    } else {
      earlier -= load.quantity
      placed.push(load)
    }
  }

  proof placed_are_spread(placed, placed.reversed(), placed.size, job)
  placed.reversed()
}

// Packs that leave together make one load.
fn add_load(edit loads: List<Load>, load: Load) {
  claim every job: Job {
    if can_follow(old loads, load, job) { are_waiting(loads, job) }
  }

  if loads.last() is some(last) and last.pickup == load.pickup {
    loads[loads.size - 1].quantity += load.quantity
  } else {
    loads.push(load)
  }
}
