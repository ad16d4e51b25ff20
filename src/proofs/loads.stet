// Why spreading keeps the plan's rules. They're restated here for one load and its neighbor, since
// each step changes only those.

part of loads

spec data Job { demand: Schedule, supply: Supply, part: Part, today: Day }

spec fn is_dated(load: Load, earlier: Int, job: Job) -> Bool {
  Job { demand, supply, today, .. } = job
  is_first_short(load.needed, supply.surely_arrived + earlier, demand, supply, today)
    and is_first_short(load.really_needed, supply.maybe_arrived + earlier, demand, supply, today)
}

// All that's asked of a load by itself, if the loads before it have `earlier` pieces.
spec fn is_right(load: Load, earlier: Int, job: Job) -> Bool {
  Job { part, today, .. } = job
  load.quantity > 0
    and load.quantity % part.pack == 0
    and (if load.pickup is some(day) { day >= today and is_in_time(part, day, load.needed) })
    and is_dated(load, earlier, job)
}

spec fn fits(load: Load, job: Job) -> Bool {
  if load.pickup is some(day) and job.part.max_packs is some(most) {
    load.quantity <= room(job.part, most, day, job.today) * job.part.pack
  }
}

spec fn day_after(pickup: Day?, today: Day) -> Int {
  if pickup is some(day) { day + 1 } else { today }
}

spec fn room_after(pickup: Day?, job: Job) -> Int {
  with_room(day_after(pickup, job.today), job.part, job.today)
}

spec fn is_before(pickup: Day?, next: Load, job: Job) -> Bool {
  next.pickup is some(day) and day >= day_after(pickup, job.today)
}

spec fn is_last_chance(pickup: Day?, asked: Int, job: Job) -> Bool {
  cannot_wait(asked, room_after(pickup, job), job.demand, job.supply, job.part, job.today)
}

// A load on this pickup comes before `next`, and can't pass it a pack.
spec fn leads_to(pickup: Day?, asked: Int, next: Load?, job: Job) -> Bool {
  later = next else return is_last_chance(pickup, asked, job)
  is_before(pickup, later, job)
    and (is_last_chance(pickup, asked, job)
      or fills_next_pickup(later, job.part, room_after(pickup, job), job.today))
}

// These are still to be fitted on their trucks. Only the last can have had packs moved to it.
spec fn are_waiting(loads: [Load], job: Job) -> Bool {
  load = loads.last() else return true
  rest = loads[..loads.size - 1]
  is_right(load, pieces(rest), job)
    and (if rest.last() is some(previous) {
      is_before(previous.pickup, load, job) and is_last_chance(previous.pickup, pieces(rest), job)
    })
    and are_waiting(rest, job)
}

// This load can wait behind these, or join the last of them.
spec fn can_follow(loads: [Load], load: Load, job: Job) -> Bool {
  are_waiting(loads, job)
    and is_right(load, pieces(loads), job)
    and if loads.last() is some(last) {
      last.pickup == load.pickup
        or is_before(last.pickup, load, job) and is_last_chance(last.pickup, pieces(loads), job)
    }
}

spec fn is_placed(load: Load, earlier: Int, next: Load?, job: Job) -> Bool {
  is_right(load, earlier, job)
    and fits(load, job)
    and leads_to(load.pickup, earlier + load.quantity, next, job)
}

// These are done, and the latest comes first.
spec fn are_placed(loads: [Load], earlier: Int, job: Job) -> Bool {
  load = loads.last() else return true
  rest = loads[..loads.size - 1]
  is_placed(load, earlier, rest.last(), job) and are_placed(rest, earlier + load.quantity, job)
}

spec fn meet(waiting: [Load], placed: [Load], job: Job) -> Bool {
  if waiting.last() is some(load) { leads_to(load.pickup, pieces(waiting), placed.last(), job) }
}

spec fn are_spread(loads: [Load], job: Job) -> Bool {
  every at, load in loads { is_placed(load, pieces(loads[..at]), loads.get(at + 1), job) }
}

proof fn unlimited_are_waiting(loads: [Load], count: Int, job: Job) {
  require 0 <= count <= loads.size
  require are_in_time(loads, job.part, job.today)
  require none_can_wait(loads, job.demand, job.supply, job.part, job.today)
  require are_dated(loads, job.demand, job.supply, job.today)
  require every load in loads { load.quantity > 0 and load.quantity % job.part.pack == 0 }
  claim are_waiting(loads[..count], job) and meet(loads[..count], [], job)

  if count > 0 { unlimited_are_waiting(loads, count - 1, job) }
}

// The packs that stay on a pickup are needed no sooner than the load was, so they're in time too.
proof fn full_truck_is_right(full: Load, load: Load, earlier: Int, job: Job) {
  require is_right(load, earlier + full.quantity - load.quantity, job)
  require full.pickup == load.pickup and full.quantity < load.quantity
  require full.quantity > 0 and full.quantity % job.part.pack == 0
  require is_dated(full, earlier, job)
  claim is_right(full, earlier, job)
}

proof fn placed_are_spread(placed: [Load], loads: [Load], count: Int, job: Job) {
  require are_placed(placed, 0, job) and loads == placed.reversed() and 0 <= count <= loads.size
  claim are_placed(placed[..placed.size - count], pieces(loads[..count]), job)
  claim every i in 0..count {
    is_placed(loads[i], pieces(loads[..i]), loads.get(i + 1), job)
  }

  if count > 0 { placed_are_spread(placed, loads, count - 1, job) }
}

proof fn spread_keep_the_rules(loads: [Load], job: Job) {
  require are_spread(loads, job)
  claim are_in_time(loads, job.part, job.today)
  claim have_no_slack(loads, job.demand, job.supply, job.part, job.today)
  claim are_dated(loads, job.demand, job.supply, job.today)
  claim every load in loads { load.quantity > 0 and load.quantity % job.part.pack == 0 }
  claim fit_their_trucks(loads, job.part, job.today)
}

// Loads that are enough in all leave no day short, if each comes on the first day that would be.
proof fn dated_leave_no_day_short(loads: [Load], enough: [Load], job: Job) {
  require leave_no_day_short(enough, job.demand, job.supply, job.today)
    and pieces(loads) == pieces(enough)
  require every load in enough { load.quantity > 0 }
  require every load in loads { load.quantity > 0 }
  require are_dated(loads, job.demand, job.supply, job.today)
  claim leave_no_day_short(loads, job.demand, job.supply, job.today)

  prove every day: Day {
    if day >= job.today {
      need(job.demand, job.supply, day) <= job.supply.surely_arrived + needed_by(loads, day)
    }
  } by {
    all_come_by_a_short_day(loads, loads.size, day, job)
  }
}

proof fn all_come_by_a_short_day(loads: [Load], count: Int, day: Day, job: Job) {
  require 0 <= count <= loads.size
  require day >= job.today and every load in loads { load.quantity > 0 }
  require are_dated(loads, job.demand, job.supply, job.today)
  claim need(job.demand, job.supply, day)
      <= job.supply.surely_arrived + needed_by(loads[..count], day)
    or needed_by(loads[..count], day) == pieces(loads[..count])

  if count > 0 { all_come_by_a_short_day(loads, count - 1, day, job) }
}
