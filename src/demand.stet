// Follows the manufacturer's releases, and finds what each changed inside the no-change period.

import ./calendar { Day }
import ./reconcile { Booking }
import ./schedule { Point, Quantity, Schedule }

// One issue of a side's schedule.
pub data Release { issued: Day, schedule: Schedule } where not schedule.points.is_empty()

pub data Change {
  issued: Day,
  day: Day,
  quantity: Quantity,  // How much more is due on this one day. Less is negative.
  total_before: Quantity,
  total_after: Quantity,
}

pub data Demand { schedule: Schedule = Schedule {}, changes: List<Change> = [] }

// `releases` is in order of issue. A change is reported while its release is the latest or its
// no-change period lasts, so issuing the same schedule again the next day doesn't hide it.
pub fn Demand.new(
  releases: [Release],
  receipts: [Booking],
  no_change_days: u16,
  today: Day,
) -> Demand {
  var demand = Demand {}
  for at, release in releases {
    next = supersede(demand.schedule, release)
    last_day = release.issued + no_change_days
    if at > 0 and (at == releases.size - 1 or last_day >= today) {
      opening = assumed_opening(demand.schedule, next, receipts, release.issued)
      before = with_opening(demand.schedule, opening)
      after = with_opening(next, opening)
      demand.changes.append(changes_between(before, after, release.issued, last_day))
    }

    demand.schedule = next
  }

  demand
}

// A release usually leaves out the days that have passed. What was due by the day of its issue
// stays due, unless the release's own totals say otherwise.
fn supersede(standing: Schedule, release: Release) -> Schedule {
  first = release.schedule.points[0]
  day = min(release.issued, first.day - 1)
  if not standing.has_begun(day) { return release.schedule }

  backlog = Point { day, total: min(standing.total_by(day), first.total) }
  Schedule { points: [backlog] + release.schedule.points }
}

// The first release doesn't say what was due before its first line. Comparing the next one with 0
// there would report all past deliveries as new demand, so we take what had been received.
fn assumed_opening(before: Schedule, after: Schedule, receipts: [Booking], issued: Day) -> Point {
  received = receipts.sum(receipt => if receipt.day <= issued { receipt.quantity } else { 0 })
  limit = min(before.points[0].total, after.total_by(max(issued, after.points[0].day)))
  Point { day: issued, total: received.clamp(0, limit) }
}

fn with_opening(schedule: Schedule, opening: Point) -> Schedule {
  if schedule.has_begun(opening.day) {
    schedule
  } else {
    Schedule { points: [opening] + schedule.points }
  }
}

// A change to what was due before the day of issue shows as a change on that day.
fn changes_between(before: Schedule, after: Schedule, issued: Day, last_day: Day) -> List<Change> {
  // On each day of the period, the changes so far add up to how far the running total has moved.
  claim every day in issued..last_day + 1 {
    changed_by(result, day) == after.total_by(day) - before.total_by(day)
  }

  claim every change in result { change.quantity != 0 and issued <= change.day <= last_day }
  claim every i in 1..result.size { result[i - 1].day < result[i].day }

  var changes = List<Change>(), moved: Quantity = 0
  for day in issued..last_day + 1 {
    invariant every change in changes { change.quantity != 0 and issued <= change.day < day }
    invariant moved == changes.sum(change => change.quantity)
    invariant every passed in issued..day {
      changed_by(changes, passed) == after.total_by(passed) - before.total_by(passed)
    }

    total_before = before.total_by(day)
    total_after = after.total_by(day)
    quantity = total_after - total_before - moved
    if quantity != 0 {
      changes.push(Change { issued, day, quantity, total_before, total_after })
    }

    moved += quantity
  }

  changes
}

spec fn changed_by(changes: [Change], day: Day) -> Int {
  changes.sum(change => if change.day <= day { change.quantity } else { 0 })
}
