// Puts each part's history together from the files.

import ./calendar { Calendar, Day, Week, Weekdays }
import ./cancellations
import ./catalog { PartRows, rows_by_part }
import ./demand { Release }
import ./ledger { Ledger, check_numbers }
import ./reconcile { Booking, Shipment }
import ./resets { Reset }
import ./schedule { Point, Quantity, Schedule }
import ./sheets { Pack, PackCount, Sheets }

// All that's known of one part today. Every total counts from `since`.
pub data Part {
  name: Text,
  since: Day,
  transit_days: u16,
  no_change_days: u16,
  pack: Pack,
  pickup_days: Weekdays,
  max_packs: PackCount?,  // The most that one pickup takes. With none, there's no limit.
  calendar: Frozen<Calendar>,
  shipments: List<Shipment>,  // Both rows of each cancellation are left out.
  canceled: List<Shipment>,
  receipts: List<Booking>,
  reset_from_shipped: Quantity,  // What the resets so far have taken off each side's own total.
  reset_from_received: Quantity,
  coming_resets: List<Reset>,  // The supplier's, from the end of today on, in order.
  releases: List<Release>,
  promises: Schedule,  // The supplier's latest release, by the day that each is assumed to arrive.
  later_rows: Int,     // How many rows were left out for being dated or issued after today.
}

pub fn load(sheets: Sheets, today: Day) -> List<Part> {
  claim if succeeds {
    every part in result { reconcile.has_distinct_numbers(part.shipments) }
  }

  calendar = Frozen.of(Calendar.read(sheets))
  var parts = List<Part>()
  for rows in take rows_by_part(sheets) { parts.push(build_part(rows, calendar, today)) }
  parts
}

fn build_part(take rows: PartRows, calendar: Frozen<Calendar>, today: Day) -> Part {
  claim if succeeds { reconcile.has_distinct_numbers(result.shipments) }

  PartRows { terms, since, pickup_days, .. } = rows
  supplier = Ledger(take rows.supplier, since, today)
  manufacturer = Ledger(take rows.manufacturer, since, today)
  check_numbers(supplier.book)

  var shipments = List<Shipment>()
  for at, booking in supplier.bookings() {
    due = supplier.book[at].due else calendar.first_working_day(booking.day + terms.transit_days)
    shipments.push(Shipment { booking, due })
  }

  weekly = supplier.releases().last()?.schedule.points else []
  receipts = manufacturer.bookings()
  canceled = cancellations.take_out(edit shipments, receipts)
  Part {
    name: terms.part,
    since,
    transit_days: terms.transit_days,
    no_change_days: terms.no_change_days,
    pack: terms.pack else 1,
    pickup_days,
    max_packs: terms.max_packs,
    calendar,
    shipments,
    canceled,
    receipts,
    reset_from_shipped: supplier.reset_so_far(),
    reset_from_received: manufacturer.reset_so_far(),
    coming_resets: supplier.coming_resets(),
    releases: manufacturer.releases(),
    promises: Schedule {
      points: weekly.map(week => Point {
        ..week,
        day: calendar.arrival(Week { monday: week.day }),
      }),
    },
    later_rows: supplier.later_rows + manufacturer.later_rows,
  }
}
