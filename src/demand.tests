import ./helpers { booked, totals }

fn release(issued: Day, points: [(Day, Int)]) -> Release {
  Release { issued, schedule: totals(points) }
}

fn first_release() -> Release { release(1, [(5, 100), (12, 200), (15, 300), (16, 400)]) }

// Gives the day and quantity of each change after the first release, with a period of 5 days.
fn changes(later: [Release], today: Day = 10) -> List<(Day, Quantity)> {
  Demand([first_release()] + later, [], 5, today).changes
    .map(change => (change.day, change.quantity))
}

test "the first release changes nothing" { expect changes([]).is_empty() }

test "leaving out the days that have passed isn't a change, and doesn't clear the backlog" {
  next = release(10, [(12, 200), (15, 300), (16, 400)])
  expect changes([next]).is_empty()
  expect Demand([first_release(), next], [], 5, 10).schedule.total_by(10) == 100
}

test "the period includes its last day, and no more" {
  expect changes([release(10, [(12, 200), (15, 310), (16, 999)])]) == [(15, 10)]
}

test "demand that's moved shows on both days, even if the first is no longer listed" {
  expect changes([release(10, [(14, 200), (15, 300)])]) == [(12, -100), (14, 100)]
}

test "a canceled backlog is a change on the day of issue" {
  expect changes([release(10, [(12, 60), (15, 160)])]) == [(10, -40), (12, -100)]
}

test "issuing a schedule again doesn't hide a change, until its period is over" {
  later = [
    release(10, [(12, 250), (15, 350), (16, 450)]),
    release(11, [(12, 250), (15, 350), (16, 450)]),
  ]
  expect changes(later, today: 15) == [(12, 50)]
  expect changes(later, today: 16).is_empty()
  expect changes(later[..1], today: 16) == [(12, 50)]
}

test "past deliveries aren't new demand, though the first release didn't list them" {
  first = release(1, [(12, 5100)])
  receipts = [booked("A", 0, 5000)]
  same = release(10, [(each(2, 10), each(4950, 5000)), (12, 5100)])
  expect Demand([first, same], receipts, 5, 10).changes.is_empty()

  pulled_in = Demand([first, release(10, [(11, 5100)])], receipts, 5, 10)
  expect pulled_in.changes.map(change => (change.day, change.quantity)) == [(11, 100), (12, -100)]
}

test "a long period takes no longer than its rows" {
  after = totals([(5, 100), (12, 200), (15, 300), (16, 450)])
  expect changes_between(first_release().schedule, after, 10, 1_000_000_000_000)
      .map(change => (change.day, change.quantity))
    == [(16, 50)]
}

// Each step is a number of days to the next row, less one, and what that row adds.
fn spread(steps: [(u8, u8)], scale: Int) -> Schedule {
  var points = List<(Day, Int)>(), day = 0, total = 0
  for (days, pieces) in steps {
    day += Int(days) + 1
    total += pieces
    points.push((day * scale, total))
  }

  totals(points)
}

test "the same changes are found in time, however far apart the rows are" (
  before: List<(u8, u8)>,
  after: List<(u8, u8)>,
  issued: u8,
  period: u16,
) {
  scale = 1_000_000_000_000
  last_day = Int(issued) + period
  near = changes_between(spread(before, 1), spread(after, 1), issued, last_day)
  far = changes_between(
    spread(before, scale),
    spread(after, scale),
    issued * scale,
    last_day * scale,
  )
  expect far
    == near.map(change => Change { ..change, issued: issued * scale, day: change.day * scale })
}
