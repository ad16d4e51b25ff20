import ./calendar { show_day }
import ./helpers { Rows }

// A release from the day of the report, which is Friday 2027-01-08.
fn requiring(totals: [(Str, Int)]) -> Rows {
  Rows { demand: totals.map(((date, total)) => "P,2027-01-08,{date},{total},\n").join("") }
}

fn loads_for(rows: Rows) -> List<Text> {
  found = rows.assessment()
  loads(found.demand.schedule, found.supply, found.part, found.today).map(load => {
    leaves = load.pickup.map(day => show_day(day)) else "express"
    "{leaves}: {load.quantity} for {show_day(load.needed)}"
  })
}

test "packs that leave on the same day make one load" {
  expect loads_for(requiring([("2027-01-12", 50), ("2027-01-13", 100), ("2027-01-14", 160)]))
    == ["2027-01-08: 100 for 2027-01-12", "2027-01-11: 60 for 2027-01-14"]
}

test "what's left of a pack serves later days" {
  rows = requiring([("2027-01-14", 50), ("2027-01-18", 96), ("2027-01-19", 97)])
  expect loads_for(rows.with_terms("48"))
    == ["2027-01-11: 96 for 2027-01-14", "2027-01-15: 48 for 2027-01-19"]
}

test "a backlog is needed today, and only a part with no transit time can leave normally" {
  rows = requiring([("2027-01-04", 5)])
  expect loads_for(rows) == ["express: 5 for 2027-01-08"]
  expect loads_for(Rows { ..rows, parts: "P,2026-01-01,0,7" }) == ["2027-01-08: 5 for 2027-01-08"]
}

test "what's needed on a Sunday has to be due by the Friday" {
  expect loads_for(requiring([("2027-01-17", 5)])) == ["2027-01-12: 5 for 2027-01-17"]
}

test "a pickup on a holiday is skipped" {
  rows = requiring([("2027-01-25", 5)]).with_terms(pickup_days: "thursday")
  expect loads_for(rows) == ["2027-01-21: 5 for 2027-01-25"]
  expect loads_for(Rows { ..rows, calendar: "2027-01-21,no" }) == ["2027-01-14: 5 for 2027-01-25"]
}

test "a pickup day only counts when it's worked, however far off the need is" {
  rows = requiring([("2027-01-25", 5), ("9999-12-31", 9)]).with_terms(pickup_days: "sunday")
  expect loads_for(rows) == ["express: 9 for 2027-01-25"]
  expect loads_for(Rows { ..rows, calendar: "2027-01-24,yes" })
    == ["express: 5 for 2027-01-25", "2027-01-24: 4 for 9999-12-31"]
}

test "a truck in transit counts from its due date, and a promise never does" {
  rows = Rows {
    ..requiring([("2027-01-18", 60), ("2027-01-19", 560), ("2027-01-21", 561)]),
    shipments: "P,A,2027-01-07,500,2027-01-19",
    promises: "P,2027-01-04,2027-W02,900,",
  }

  expect loads_for(rows) == ["2027-01-15: 60 for 2027-01-18", "2027-01-18: 1 for 2027-01-21"]
}

test "packs that fit on no pickup go by express, which has no limit" {
  expect loads_for(requiring([("2027-01-14", 100)]).with_terms("10", max_packs: "2")) == [
    "express: 60 for 2027-01-14",
    "2027-01-08: 20 for 2027-01-14",
    "2027-01-11: 20 for 2027-01-14",
  ]
}

test "packs that fit on no pickup join those that none is in time for" {
  rows = requiring([("2027-01-08", 9), ("2027-01-18", 12), ("2027-01-19", 17)])
  expect loads_for(rows.with_terms(pickup_days: "thursday", max_packs: "5"))
    == ["express: 12 for 2027-01-08", "2027-01-14: 5 for 2027-01-19"]
  expect loads_for(rows.with_terms(pickup_days: "sunday", max_packs: "5"))
    == ["express: 17 for 2027-01-08"]
}

test "today's pickup has room for what today's numbered shipments leave, in whole packs" {
  rows = requiring([("2027-01-12", 100)]).with_terms("10", max_packs: "5")
  (shipments, expected): (Str, List<Text>) = each(
    ("P,A,2027-01-08,1,\nP,B,2027-01-08,2,", ["express: 70", "2027-01-08: 30"]),
    ("P,A,2027-01-08,70,", ["express: 30"]),
    ("P,A,2027-01-07,20,", ["express: 30", "2027-01-08: 50"]),
    ("P,,2027-01-08,20,", ["express: 50", "2027-01-08: 50"]),
  )

  expect loads_for(Rows { ..rows, shipments }) == expected.map(load => "{load} for 2027-01-12")
}

test "a blank row that takes off part of today's shipment frees no room" {
  rows = Rows {
    ..requiring([("2027-01-12", 100)]).with_terms("10", max_packs: "5"),
    shipments: "P,A,2027-01-08,20,\nP,,2027-01-08,10,",
  }

  expect loads_for(rows) == ["express: 60 for 2027-01-08", "2027-01-08: 30 for 2027-01-12"]
}

test "packs move back only as far as the first pickup with room" {
  rows = requiring([("2027-01-14", 2), ("9999-12-31", 9)]).with_terms(max_packs: "5")
  expect loads_for(rows) == [
    "2027-01-11: 2 for 2027-01-14",
    "9999-12-27: 2 for 9999-12-31",
    "9999-12-28: 5 for 9999-12-31",
  ]
}

test "a truck may hold more pieces than fit in 64 bits" {
  largest = "{Int.max_value()}"
  expect loads_for(requiring([("2027-01-14", 1)]).with_terms(largest, max_packs: largest))
    == ["2027-01-11: {largest} for 2027-01-14"]
}
