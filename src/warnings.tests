import random
import ./forecast { Supply }
import ./helpers { Rows }
import ./loads { loads }
import ./model/comparisons { promise_warnings }
import ./model/files { write_story }
import ./model/outlook
import ./model/shipping_plan { WeekdayNumber }
import ./model/stories { coming_day, crowded_story }
import ./schedule { Point, Schedule }

fn warnings_for(rows: Rows) -> List<Text> { warnings(rows.assessment()) }

expect warnings_for(Rows {}).is_empty()

test "a reset that nobody listed is suspected" {
  rows = Rows {
    shipments: "P,A,2026-11-27,900,",
    receipts: "P,A,2026-12-01,900",
    demand: "P,2027-01-04,2027-01-12,100,",
  }

  expect warnings_for(rows) == [
    "The manufacturer has received 800 more than its whole schedule asks for. Is a reset missing?",
  ]
  expect warnings_for(Rows { ..rows, demand: "P,2027-01-04,2027-01-12,900," }).is_empty()
}

test "a missed promise is named, and one that was shipped isn't" {
  rows = Rows { shipments: "P,A,2027-01-07,60,", promises: "P,2026-12-21,2026-W53,100," }
  expect warnings_for(rows) == [
    "The supplier hasn't shipped 40 that it promised by 2027-01-01. Only a later promise can bring them.",
  ]
  expect warnings_for(Rows { ..rows, shipments: "P,A,2027-01-07,100," }).is_empty()
}

test "a promise that can't arrive in time is named" {
  rows = Rows { promises: "P,2027-01-04,2027-W01,100," }
  expect warnings_for(rows) == [
    "The forecast counts on 100 promised by 2027-01-08, which haven't been shipped and take 3 days to arrive.",
  ]
  expect warnings_for(Rows { ..rows, parts: "P,2026-01-01,0,7" }).is_empty()
}

test "a promise may be any distance off, and a truck any size" {
  largest = "{Int.max_value()}"
  rows = Rows { promises: "P,2027-01-04,9999-W52,{largest}," }
  expect warnings_for(rows.with_terms(largest, max_packs: largest)).is_empty()

  (terms, carried) = each(
    (rows.with_terms(pickup_days: "sunday"), 0),
    (rows.with_terms("2", "friday", "3"), 6 * 416_010),  // The Fridays through 9999-12-24.
  )

  expect warnings_for(terms) == [
    "The forecast counts on {largest} promised by 9999-12-31, but pickups can bring only {carried} by then.",
  ]
}

test "a shortage that's beyond the promises says so" {
  rows = Rows { demand: "P,2027-01-04,2027-01-18,100," }
  expect warnings_for(rows) == ["The supplier has issued no promises."]
  expect warnings_for(Rows { ..rows, promises: "P,2027-01-04,2027-W02,50," })
    == ["The supplier's promises end on 2027-01-15, before the shortage."]
  expect warnings_for(Rows { ..rows, promises: "P,2027-01-04,2027-W03,50," }).is_empty()

  same_day = Rows { demand: "P,2027-01-04,2027-01-15,100,", promises: "P,2027-01-04,2027-W02,50," }
  expect warnings_for(same_day).is_empty()
}

test "what isn't counted is mentioned" {
  rows = Rows { shipments: "P,A,2027-01-07,60,", receipts: "P,X,2027-01-08,60\nP,Y,2072-01-08,70" }
  expect warnings_for(rows) == [
    "Receipts of 60 may be goods in transit that were booked wrongly, so they count only once, when those are due.",
    "Left out 1 row from after 2027-01-08.",
  ]
}

test "each overdue truck, and then each early receipt, is named once, in the supplier's order" {
  rows = Rows {
    shipments: """
      P,Z,2026-12-01,10,2027-01-08
      P,Y,2026-12-01,20,2027-01-07
      P,B,2026-12-08,30,
      P,A,2027-01-07,40,
      P,C,2027-01-07,50,2027-01-08
      """,
    receipts: """
      P,A,2026-11-27,3
      P,Z,2026-11-30,13
      P,A,2027-01-06,16
      P,A,2027-01-08,20
      P,C,2027-01-09,30
      """,
  }

  expect warnings_for(rows) == [
    "Left out 1 row from after 2027-01-08.",
    "Shipment Y was due on 2027-01-07 and has no receipt. It may be late or lost.",
    "Shipment B was due on 2026-12-11 and has no receipt. It may be late or lost.",
    "Shipment Z has a receipt from before it left on 2026-12-01.",
    "Shipment A has a receipt from before it left on 2027-01-07.",
  ]
}

test "a truck that an agreement has settled isn't chased" {
  expect warnings_for(Rows {
    shipments: "P,A,2026-12-01,10,\nP,B,2026-12-08,20,",
    receipts: "P,X,2026-12-04,10\nP,B,2026-12-11,20",
  }).is_empty()
}

test "a receipt isn't early on the day of leaving, for a truck that's past due, or in a blank row" {
  (shipments, receipts) = each(
    ("P,A,2027-01-07,10,", "P,A,2027-01-07,10"),
    ("P,A,2027-01-07,10,2027-01-07", "P,A,2027-01-06,10"),
    ("P,,2027-01-07,10,", "P,,2027-01-06,10"),
  )

  expect warnings_for(Rows { shipments, receipts }).is_empty()
}

test "each cancellation is named last, in the supplier's order, through its due date" {
  shipments = """
    P,Z,2027-01-04,10,2027-01-08
    P,,2027-01-04,0,
    P,Y,2027-01-04,10,
    P,,2027-01-04,0,
    P,A,2027-01-04,10,
    P,B,2027-01-08,20,
    P,,2027-01-08,10,
    """

  expect warnings_for(Rows { shipments }) == [
    "Shipment A was due on 2027-01-07 and has no receipt. It may be late or lost.",
    "Shipment Z is taken as canceled.",
    "Shipment B is taken as canceled.",
  ]
}

// Whether the plan would need express freight, if just the unshipped promises were required.
fn promises_need_express(found: Assessment) -> Bool {
  Assessment { part, supply, .. } = found
  unshipped = Schedule {
    points: supply.open_promises.points.map(point => Point {
      ..point,
      total: supply.still_promised_by(point.day),
    }),
  }

  nothing = Supply { ..supply, surely_arrived: 0, maybe_arrived: 0, in_transit: [] }
  loads(unshipped, nothing, part, found.today).any(load => load.pickup is none)
}

test "there's a warning just when keeping the promises would take express freight" (seed: u64) {
  var rng = random.new(seed)
  for _ in 0..10 {
    var story = crowded_story(edit rng)
    story.history.holidays = List.filled_by(rng.below(12), _ => coming_day(edit rng))
    story.terms.pickup_days = List.filled_by(rng.below(4), _ => WeekdayNumber(rng.below(7)))
    if rng.below(3) == 0 { story.terms.max_packs = none }

    found = write_story(story).assessment()
    expect promise_warnings(found).size == if promises_need_express(found) { 1 } else { 0 }
    expect promise_warnings(found) == [outlook.promise_warning(story)].filter_map(text => text)
  }
}
