// What several modules' tests share.

import time
import ./assess { Assessment, assess }
import ./calendar { Day }
import ./parts
import ./reconcile { Booking, Shipment }
import ./schedule { Point, Schedule }
import ./sheets { Sheet, Sheets }

pub fn on(date: Str) -> Day {
  (time.Date.parse(date) else panic("not a date")).day_number()
}

// A shipment that takes three days to arrive. With no number, it's a correction.
pub fn sent(number: Text?, day: Day, quantity: Int) -> Shipment {
  Shipment { booking: booked(number, day, quantity), due: day + 3 }
}

pub fn booked(number: Text?, day: Day, quantity: Int) -> Booking {
  Booking { number, day, quantity }
}

pub fn totals(points: [(Day, Int)]) -> Schedule {
  Schedule { points: points.map(((day, total)) => Point { day, total }) }
}

// The files for one part, P, which takes 3 days to arrive and has a no-change period of 7.
pub data Rows {
  part_columns: Text = "part,since,transit_days,no_change_days",
  parts: Text = "P,2026-01-01,3,7",
  shipments: Text = "",
  receipts: Text = "",
  demand: Text = "",
  promises: Text = "",
  resets: Text = "",
  calendar: Text = "",
}

// Gives the one part the optional columns of parts.csv.
pub fn Rows.with_terms(self, pack: Str = "", pickup_days: Str = "", max_packs: Str = "") -> Rows {
  Rows {
    ..self,
    part_columns: "{@part_columns},pack,pickup_days,max_packs",
    parts: "{@parts},{pack},{pickup_days},{max_packs}",
  }
}

pub fn Rows.sheets(self) -> Sheets {
  var texts = Map<Sheet, Text>()
  texts[:parts] = "{@part_columns}\n{@parts}"
  texts[:shipments] = "part,shipment,date,total,due\n{@shipments}"
  texts[:receipts] = "part,shipment,date,total\n{@receipts}"
  texts[:demand] = "part,issued,date,total,counted_on\n{@demand}"
  texts[:promises] = "part,issued,week,total,counted_on\n{@promises}"
  texts[:resets] = "side,date,part,amount,schedule_amount\n{@resets}"
  texts[:calendar] = "day,working\n{@calendar}"
  Sheets { texts }
}

pub fn Rows.assessment(self) -> Assessment {
  today = on("2027-01-08")
  assess(parts.load(@sheets(), today)[0], today)
}
