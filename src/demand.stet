// Follows the manufacturer's releases, and finds what each changed inside the no-change period.

import ./calendar { Day }
import ./reconcile { Booking }
import ./schedule { Point, Quantity, Schedule }

// One issue of a side's schedule.
pub data Release { issued: Day, schedule: Schedule } where not schedule.points.is_empty()

pub data Change {
  issued: Day,
  day: Day,
  quantity: Quantity,  // How much more is due on this one day. Less is negative.
  total_before: Quantity,
  total_after: Quantity,
}

pub data Demand { schedule: Schedule = Schedule {}, changes: List<Change> = [] }

// What's required by a day on or after the latest issue. Before that release's first row, it's what
// was due on its day of issue, up to that row's total.
pub spec fn required_by(releases: [Release], day: Day) -> Int {
  latest = releases.last() else return 0
  if latest.schedule.has_begun(day) { return latest.schedule.total_by(day) }
  min(required_by(releases[..releases.size - 1], latest.issued), latest.schedule.points[0].total)
}

// Whether the releases say at all what's required by that day.
spec fn is_known(releases: [Release], day: Day) -> Bool {
  latest = releases.last() else return false
  latest.schedule.has_begun(day) or is_known(releases[..releases.size - 1], latest.issued)
}

// A change is reported while its release is the latest or its no-change period lasts, so issuing
// the same schedule again the next day doesn't hide it.
spec fn is_reported(releases: [Release], at: Int, period: u16, today: Day) -> Bool {
  0 < at < releases.size and (at == releases.size - 1 or releases[at].issued + period >= today)
}

// On each day of its period, a release's changes add up to how far it moved the running total.
spec fn shows_release(changes: [Change], releases: [Release], period: u16) -> Bool {
  latest = releases.last() else return true
  earlier = releases[..releases.size - 1]
  every day: Day {
    if latest.issued <= day <= latest.issued + period
        and is_known(earlier, day)
        and is_known(releases, day) {
      changed_by(changes, latest.issued, day)
        == required_by(releases, day) - required_by(earlier, day)
    }
  }
}

pub spec fn shows_every_change(
  changes: [Change],
  releases: [Release],
  period: u16,
  today: Day,
) -> Bool {
  every at in 0..releases.size {
    if is_reported(releases, at, period, today) {
      shows_release(changes, releases[..at + 1], period)
    }
  }
}

pub spec fn is_inside_a_period(
  change: Change,
  releases: [Release],
  period: u16,
  today: Day,
) -> Bool {
  change.issued <= change.day <= change.issued + period and any at in 0..releases.size {
    is_reported(releases, at, period, today) and releases[at].issued == change.issued
  }
}

spec fn follows(schedule: Schedule, releases: [Release]) -> Bool {
  every day: Day {
    if releases.size == 0 or day >= releases[releases.size - 1].issued {
      schedule.total_by(day) == required_by(releases, day)
        and schedule.has_begun(day) == is_known(releases, day)
    }
  }
}

pub fn Demand.new(
  releases: [Release],
  receipts: [Booking],
  no_change_days: u16,
  today: Day,
) -> Demand {
  require every i in 1..releases.size { releases[i - 1].issued < releases[i].issued }
  claim follows(result.schedule, releases)
  claim shows_every_change(result.changes, releases, no_change_days, today)
  claim every change in result.changes {
    change.quantity != 0 and is_inside_a_period(change, releases, no_change_days, today)
  }

  var demand = Demand {}
  for at, release in releases {
    invariant follows(demand.schedule, releases[..at])
    invariant every change in demand.changes { at > 0 and change.issued <= releases[at - 1].issued }

    invariant every i in 0..at {
      if is_reported(releases, i, no_change_days, today) {
        shows_release(demand.changes, releases[..i + 1], no_change_days)
      }
    }

    next = supersede(demand.schedule, release)

    last_day = release.issued + no_change_days
    if at > 0 and (at == releases.size - 1 or last_day >= today) {
      opening = assumed_opening(demand.schedule, next, receipts, release.issued)
      before = with_opening(demand.schedule, opening)
      after = with_opening(next, opening)
      changes = changes_between(before, after, release.issued, last_day)
      prove every i in 0..at {
        if is_reported(releases, i, no_change_days, today) {
          shows_release(demand.changes + changes, releases[..i + 1], no_change_days)
        }
      } by {
        prove releases[i].issued < release.issued
      }

      demand.changes.append(changes)
    }

    demand.schedule = next
  }

  demand
}

// A release usually leaves out the days that have passed. What was due by the day of its issue
// stays due, unless the release's own totals say otherwise.
fn supersede(standing: Schedule, release: Release) -> Schedule {
  claim every day: Day {
    if day >= release.issued {
      result.has_begun(day)
        == (release.schedule.has_begun(day) or standing.has_begun(release.issued))
    }
  }

  claim every day: Day {
    if release.schedule.has_begun(day) {
      result.total_by(day) == release.schedule.total_by(day)
    } else if day >= release.issued {
      result.total_by(day)
        == min(standing.total_by(release.issued), release.schedule.points[0].total)
    }
  }

  first = release.schedule.points[0]
  day = min(release.issued, first.day - 1)
  if not standing.has_begun(day) { return release.schedule }

  backlog = Point { day, total: min(standing.total_by(day), first.total) }
  Schedule { points: [backlog] + release.schedule.points }
}

// The first release doesn't say what was due before its first line. Comparing the next one with 0
// there would report all past deliveries as new demand, so we take what had been received.
fn assumed_opening(before: Schedule, after: Schedule, receipts: [Booking], issued: Day) -> Point {
  received = receipts.sum(receipt => if receipt.day <= issued { receipt.quantity } else { 0 })
  limit = min(before.points[0].total, after.total_by(max(issued, after.points[0].day)))
  Point { day: issued, total: received.clamp(0, limit) }
}

fn with_opening(schedule: Schedule, opening: Point) -> Schedule {
  claim every day: Day {
    if schedule.has_begun(day) { result.total_by(day) == schedule.total_by(day) }
  }

  if schedule.has_begun(opening.day) {
    schedule
  } else {
    Schedule { points: [opening] + schedule.points }
  }
}

// A change to what was due before the day of issue shows as a change on that day.
fn changes_between(before: Schedule, after: Schedule, issued: Day, last_day: Day) -> List<Change> {
  // On each day of the period, the changes so far add up to how far the running total has moved.
  claim every day in issued..last_day + 1 {
    changed_by(result, issued, day) == after.total_by(day) - before.total_by(day)
  }

  claim every change in result {
    change.quantity != 0 and change.issued == issued and issued <= change.day <= last_day
  }

  claim every i in 1..result.size { result[i - 1].day < result[i].day }

  var changes = List<Change>(), moved: Quantity = 0, day = issued
  while day <= last_day {
    invariant issued <= day <= max(issued, last_day + 1)
    invariant every change in changes {
      change.quantity != 0 and change.issued == issued and issued <= change.day < day
    }

    invariant moved == changes.sum(change => change.quantity)

    // This covers the days that were skipped too, since neither total moves between rows.
    invariant every passed in issued..day {
      changed_by(changes, issued, passed) == after.total_by(passed) - before.total_by(passed)
    }

    total_before = before.total_by(day)
    total_after = after.total_by(day)
    quantity = total_after - total_before - moved
    if quantity != 0 {
      changes.push(Change { issued, day, quantity, total_before, total_after })
    }

    moved += quantity
    day = min(before.next_day(day, last_day + 1), after.next_day(day, last_day + 1))
  }

  changes
}

spec fn changed_by(changes: [Change], issued: Day, day: Day) -> Int {
  changes.sum(change => if change.issued == issued and change.day <= day {
    change.quantity
  } else {
    0
  })
}
