// Running totals over time.

import ./calendar { Day }

// A number of pieces. Totals are read as Ints, and the wider type leaves room to add them all up.
pub type Quantity = i128

pub data Point { day: Day, total: Quantity }

// How much is due by each day, counted from the agreed date. It starts at 0 and never falls.
pub data Schedule { points: List<Point> = [] }
  where every point in points { point.total >= 0 },
    every i in 1..points.size {
      points[i - 1].day <= points[i].day and points[i - 1].total <= points[i].total
    }

// Returns the total that's due by the end of a day.
pub fn Schedule.total_by(self, day: Day) -> Quantity {
  claim every point in @points {
    if point.day <= day { point.total <= result }
  }

  claim result == 0 or any point in @points { point.day <= day and point.total == result }

  passed = @points.partition_point(point => point.day <= day)
  if passed == 0 { 0 } else { @points[passed - 1].total }
}

// Returns the day of the first line after `day`, or `limit` if that comes sooner.
pub fn Schedule.next_day(self, day: Day, limit: Day) -> Day {
  claim result <= limit and (result > day or result == limit)
  claim every between in day..result { @total_by(between) == @total_by(day) }

  next = @points.get(@points.partition_point(point => point.day <= day)) else return limit
  min(next.day, limit)
}

// Returns false before the first line, where a total of 0 only means that nothing is known.
pub fn Schedule.has_begun(self, day: Day) -> Bool {
  claim result == any point in @points { point.day <= day }

  @points.first() is some(first) and first.day <= day
}
