// What several modules' tests share.

import time
import ./calendar { Day }
import ./reconcile { Booking, Shipment }
import ./schedule { Point, Schedule }

pub fn on(date: Str) -> Day {
  (time.Date.parse(date) else panic("not a date")).day_number()
}

// A shipment that takes three days to arrive. With no number, it's a correction.
pub fn sent(number: Text?, day: Day, quantity: Int) -> Shipment {
  Shipment { booking: booked(number, day, quantity), due: day + 3 }
}

pub fn booked(number: Text?, day: Day, quantity: Int) -> Booking {
  Booking { number, day, quantity }
}

pub fn totals(points: [(Day, Int)]) -> Schedule {
  Schedule { points: points.map(((day, total)) => Point { day, total }) }
}
