import random
import ./calendar { show_day }
import ./helpers { Rows, on, totals }
import ./sheets { Side }

fn part(rows: Rows) -> Part { load(rows.sheets(), on("2027-01-08"))[0] }

fn refusal(rows: Rows) -> Text {
  _ = part(rows) catch e { return "{e.source.sheet.name} {e.source.line}: {e.message}" }
  "accepted"
}

test "each side's totals run on through its own year end" {
  loaded = part(Rows {
    shipments: "P,B,2026-10-05,50,\nP,A,2026-09-01,100,",
    receipts: "P,A,2026-09-04,100\nP,B,2026-10-08,150",
    demand: "P,2026-12-30,2027-01-12,200,\nP,2027-01-04,2027-01-12,50,",
    promises: "P,2027-01-04,2027-W02,100,",
    resets: "supplier,2026-09-30,,,\nmanufacturer,2026-12-31,,,",
  })

  expect loaded.shipments.map(each => each.booking.quantity) == [100, 50]
  expect loaded.receipts.map(each => each.quantity) == [100, 50]
  expect loaded.releases.map(each => each.schedule.points[0].total) == [200, 200]
  expect loaded.promises == totals([(on("2027-01-15"), 200)])
}

test "a part's own reset replaces the one for every part" {
  resets = each(
    "manufacturer,2026-12-31,,,\nmanufacturer,2026-12-31,P,70,",
    "manufacturer,2026-12-31,P,70,\nmanufacturer,2026-12-31,,,",
  )

  loaded = part(Rows { demand: "P,2027-01-04,2027-01-12,5,", resets })
  expect loaded.releases[0].schedule.points[0].total == 75
}

test "a release may restart at a coming year end, if the amount is known" {
  promises = "P,2027-01-04,2027-W04,300,\nP,2027-01-04,2027-W05,40,2027-02-01"
  expect part(Rows { promises, resets: "supplier,2027-01-31,P,,300" }).promises
    == totals([(on("2027-01-29"), 300), (on("2027-02-05"), 340)])
  expect refusal(Rows { promises, resets: "supplier,2027-01-31,,," })
    == "promises 3: the coming reset on 2027-01-31 needs an amount in resets.csv"
}

test "a past reset needs an amount from the day of a row's issue, up to the day it's counted on" {
  side = each(Side.all)
  (day, is_between) =
    each(("2026-12-20", false), ("2026-12-21", true), ("2026-12-31", true), ("2027-01-01", false))

  amounts = each(",,", "P,,", "P,0,", "P,,0")
  replaced = "P,2026-12-21,2027-01-15,100,2027-01-01\nP,2027-01-04,2027-01-15,100,"
  rows = Rows { resets: "{side.name},{day},{amounts}" }
  message = "2: the reset on {day} needs an amount in resets.csv"
  is_bad = is_between and amounts.ends_with(",,")
  expect refusal(Rows { ..rows, demand: replaced })
    == if is_bad and side is :manufacturer { "demand {message}" } else { "accepted" }
  expect refusal(Rows { ..rows, promises: replaced })
    == if is_bad and side is :supplier { "promises {message}" } else { "accepted" }
}

test "a release from after the day of the report needs no reset's amount" {
  rows = Rows {
    demand: "P,2027-01-09,2027-02-15,5,2027-02-01",
    resets: "manufacturer,2027-01-31,,,",
  }

  expect refusal(rows) == "accepted"
}

test "a reset on the day of the report hasn't happened yet" {
  rows = Rows {
    shipments: "P,A,2027-01-04,5,",
    receipts: "P,A,2027-01-07,5",
    resets: "supplier,2027-01-08,,,\nmanufacturer,2027-01-08,,,",
  }

  expect (part(rows).reset_from_shipped, part(rows).reset_from_received) == (0, 0)
  expect refusal(Rows { ..rows, demand: "P,2027-01-08,2027-01-12,5,2027-01-09" })
    == "demand 2: the coming reset on 2027-01-08 needs an amount in resets.csv"
}

test "a shipment is due on a working day, unless it has a due date of its own" {
  shipments = "P,A,2027-01-06,1,\nP,B,2027-01-06,2,2027-01-10"
  expect part(Rows { shipments }).shipments.map(each => show_day(each.due))
    == ["2027-01-11", "2027-01-10"]
  expect part(Rows { shipments, calendar: "Saturday,yes" }).shipments[0].due == on("2027-01-09")
  expect part(Rows { shipments, calendar: "2027-01-11,no" }).shipments[0].due == on("2027-01-12")
}

test "only the latest promises count, and rows from after today are left out" {
  loaded = part(Rows {
    receipts: "P,A,2027-01-08,1\nP,B,2027-01-09,2",
    promises: "P,2027-01-01,2027-W03,7,\nP,2027-01-08,2027-W02,8,\nP,2027-01-09,2027-W02,9,",
  })

  expect (loaded.receipts.size, loaded.later_rows) == (1, 2)
  expect loaded.promises == totals([(on("2027-01-15"), 8)])
}

test "rows that would lose or double a quantity are refused" {
  expect refusal(Rows { demand: "Q,2027-01-04,2027-01-12,5," })
    == `demand 2: the part "Q" isn't in parts.csv`
  expect refusal(Rows { parts: "P,2026-01-01,3,7\nP,2026-01-01,3,7" })
    == `parts 3: the part "P" is listed twice`
  expect refusal(Rows { shipments: "P,A,2027-01-04,5,\nP,A,2027-01-05,10," })
    == `shipments 3: the shipment "A" is also on line 2`
  expect refusal(Rows { receipts: "P,A,2026-12-04,50\nP,B,2027-01-05,10" })
    .starts_with("receipts 3: the running total falls by 40;")
  expect refusal(Rows { shipments: "P,A,2026-12-04,50,\nP,B,2027-01-07,49," })
    .starts_with("shipments 3: the running total falls by 1;")
  expect refusal(Rows { demand: "P,2027-01-04,2027-01-12,5,\nP,2027-01-04,2027-01-13,4," })
    .starts_with("demand 3: the running total falls by 1;")
  expect refusal(Rows { demand: "P,2027-01-04,2027-01-12,-5," })
    .starts_with("demand 2: the running total is below 0;")
  expect refusal(Rows { promises: "P,2027-01-04,2027-W02,5,\nP,2027-01-04,2027-01-13,6," })
    == "promises 3: this release already has a total for that day or week"
  expect refusal(Rows { resets: "supplier,2026-09-30,,,\nsupplier,2026-09-30,,," })
    == "resets 3: this reset is listed twice"
  expect refusal(Rows { resets: "supplier,2026-09-30,,5," })
    == "resets 2: a reset with an amount has to name its part"
}

test "dates that can't be right are refused" {
  expect refusal(Rows { receipts: "P,A,2025-12-31,5" })
    == "receipts 2: 2025-12-31 is before the agreed date, 2026-01-01"
  expect refusal(Rows { shipments: "P,A,2027-01-04,5,2027-01-03" })
    == "shipments 2: it's due before it was shipped"
  expect refusal(Rows { promises: "P,2027-01-04,2027-W53,5," })
    .starts_with("promises 2: week: must be")
  expect refusal(Rows { calendar: "someday,no" }).starts_with("calendar 2: day: must be")
  expect refusal(Rows { calendar: "friday,no\nFriday,yes" }) == "calendar 3: Friday is listed twice"
  expect refusal(Rows { calendar: "monday,no\ntuesday,no\nwednesday,no\nthursday,no\nfriday,no" })
    == "calendar 1: no day of the week is a working day"
}

test "a schedule's row that may be in a count from before the agreed date is refused" {
  (issued, counted_on) =
    each(("2025-12-31", ""), ("2026-01-01", "2025-12-31"), ("2027-01-09", "2025-12-31"))
  rows = "P,2027-01-08,2027-01-12,5,\nP,{issued},2027-01-12,5,{counted_on}"
  message = "2025-12-31 is before the agreed date, so this may be in an older count; give the total as counted from since, 2026-01-01, and put that date under counted_on"
  expect refusal(Rows { demand: rows }) == "demand 3: {message}"
  expect refusal(Rows { promises: rows }) == "promises 3: {message}"
}

test "a total that's counted on the agreed date is taken as written, whatever the resets" {
  loaded = part(Rows {
    receipts: "P,A,2026-01-01,3",
    demand: each("P,2025-12-01,2027-01-12,5,2026-01-01", "P,2026-01-01,2027-01-12,5,"),
    resets: "manufacturer,2025-12-31,,,\nmanufacturer,2026-01-01,,,",
  })

  expect loaded.releases[0].schedule == totals([(on("2027-01-12"), 5)])
}

test "a reset may take off 0, but no less" {
  start = "{each("supplier", "manufacturer")},{each("2026-12-31", "2027-12-31")},P"
  expect refusal(Rows { resets: "{start},-1,{each("", "5")}" })
    == "resets 2: amount: can't be negative"
  expect refusal(Rows { resets: "{start},{each("", "5")},-1" })
    == "resets 2: schedule_amount: can't be negative"
  expect refusal(Rows { resets: "{start},0,0" }) == "accepted"
}

test "a reset with no amount restarts a total that's below 0" {
  loaded = part(Rows {
    receipts: "P,,2026-12-04,-30\nP,A,2027-01-05,100",
    demand: "P,2027-01-04,2027-01-12,130,",
    resets: "manufacturer,2026-12-31,,,",
  })

  expect loaded.receipts.map(each => each.quantity) == [-30, 100]
  expect loaded.releases[0].schedule.points[0].total == 100
}

test "with no pack or pickup days, single pieces leave on any day" {
  loaded = part(each(Rows {}, Rows {}.with_terms(), Rows {}.with_terms(" ", " ")))
  expect loaded.pack == 1 and loaded.pickup_days.chosen == [true; 7]
}

test "each optional column of parts.csv may be left out by itself" {
  given = [("pack", "48"), ("pickup_days", "sunday"), ("max_packs", "5")]
  is_given = [each(false, true), each(false, true), each(false, true)]
  var rows = Rows {}
  for at, (column, cell) in given {
    if not is_given[at] { continue }
    rows.part_columns.add(",{column}")
    rows.parts.add(",{cell}")
  }

  loaded = part(rows)
  expect loaded.pack == if is_given[0] { 48 } else { 1 }
  expect loaded.pickup_days.chosen[..].count(day => day) == if is_given[1] { 1 } else { 7 }
  expect loaded.max_packs == if is_given[2] { 5 } else { none }
}

test "pickup days may be in any case and order" {
  loaded = part(Rows {}.with_terms("48", each("tuesday sunday", " SUNDAY  Tuesday sunday")))
  expect loaded.pack == 48
  expect loaded.pickup_days.chosen == [false, true, false, false, false, false, true]
}

test "any other pack or pickup days are refused" {
  for pack in ["0", "-1", "1.5", "1e3", "box", `"1,000"`] {
    expect refusal(Rows {}.with_terms(pack)).starts_with("parts 2: pack: must be a whole number")
  }

  for days in ["tue", "monday 2", "2027-01-12", `"monday,friday"`, "monday\tfriday"] {
    expect refusal(Rows {}.with_terms(pickup_days: days))
      == "parts 2: pickup_days: must be weekdays, such as tuesday thursday"
  }
}

test "with no max_packs, a pickup has no limit" {
  rows = each(Rows {}, Rows {}.with_terms(), Rows {}.with_terms(max_packs: " "))
  expect part(rows).max_packs is none
}

test "max_packs is a whole number from 1 that fits in 64 bits" {
  for limit in [1, Int.max_value()] {
    expect part(Rows {}.with_terms(max_packs: "{limit}")).max_packs == limit
  }

  for cell in ["0", "-1", "1.5", "1e3", "none", `"1,000"`, "9223372036854775808"] {
    expect refusal(Rows {}.with_terms(max_packs: cell)).starts_with("parts 2: max_packs: must be")
  }
}

// The totals of one side's only release, or none if it's refused. The book has a blank row on each
// day from 2026-12-25, with these totals.
fn release_totals(side: Side, book: [Int], row: Str, resets: Str) -> List<Quantity>? {
  var rows = Rows { resets }
  for at, total in book {
    line = "P,,{show_day(on("2026-12-25") + at)},{total}"
    match side {
      :manufacturer => rows.receipts.add("{line}\n")
      :supplier => rows.shipments.add("{line},\n")
    }
  }

  if side is :manufacturer { rows.demand = row } else { rows.promises = row }
  loaded = part(rows) catch e {
    expect e.message.ends_with("needs an amount in resets.csv")
    return none
  }

  schedule = if side is :manufacturer { loaded.releases[0].schedule } else { loaded.promises }
  schedule.points.map(point => point.total)
}

test "a release's totals never depend on what's delivered after it was issued" (
  side: Side,
  seed: u64,
) {
  var rng = random.new(seed)
  first = on("2026-12-25")
  for _ in 0..20 {
    var resets = ""
    for day in first..first + 18 {
      amounts = ["P,,", ",,", "P,7,", "P,,8", "P,7,8"][rng.below(5)]
      if rng.below(5) == 0 { resets.add("{side.name},{show_day(day)},{amounts}\n") }
    }

    issued = rng.below(15)
    row = "P,{show_day(first + issued)},2027-01-15,100,{show_day(first + rng.below(19))}"
    book = List.filled_by(15, _ => rng.below(50))
    other_book = List.filled_by(15, at => if at <= issued { book[at] } else { rng.below(50) })
    expect release_totals(side, book, row, resets) == release_totals(side, other_book, row, resets)
  }
}
