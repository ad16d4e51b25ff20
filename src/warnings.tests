import ./helpers { Rows }

fn warnings_for(rows: Rows) -> List<Text> { warnings(rows.assessment()) }

expect warnings_for(Rows {}).is_empty()

test "a reset that nobody listed is suspected" {
  rows = Rows {
    shipments: "P,A,2026-11-27,900,",
    receipts: "P,A,2026-12-01,900",
    demand: "P,2027-01-04,2027-01-12,100,",
  }

  expect warnings_for(rows) == [
    "The manufacturer has received 800 more than its whole schedule asks for. Is a reset missing?",
  ]
  expect warnings_for(Rows { ..rows, demand: "P,2027-01-04,2027-01-12,900," }).is_empty()
}

test "a missed promise is named, and one that was shipped isn't" {
  rows = Rows { shipments: "P,A,2027-01-07,60,", promises: "P,2026-12-21,2026-W53,100," }
  expect warnings_for(rows) == [
    "The supplier hasn't shipped 40 that it promised by 2027-01-01. Only a later promise can bring them.",
  ]
  expect warnings_for(Rows { ..rows, shipments: "P,A,2027-01-07,100," }).is_empty()
}

test "a promise that can't arrive in time is named" {
  rows = Rows { promises: "P,2027-01-04,2027-W01,100," }
  expect warnings_for(rows) == [
    "The forecast counts on 100 promised by 2027-01-08, which haven't been shipped and take 3 days to arrive.",
  ]
  expect warnings_for(Rows { ..rows, parts: "P,2026-01-01,0,7" }).is_empty()
}

test "a shortage that's beyond the promises says so" {
  rows = Rows { demand: "P,2027-01-04,2027-01-18,100," }
  expect warnings_for(rows) == ["The supplier has issued no promises."]
  expect warnings_for(Rows { ..rows, promises: "P,2027-01-04,2027-W02,50," })
    == ["The supplier's promises end on 2027-01-15, before the shortage."]
  expect warnings_for(Rows { ..rows, promises: "P,2027-01-04,2027-W03,50," }).is_empty()

  same_day = Rows { demand: "P,2027-01-04,2027-01-15,100,", promises: "P,2027-01-04,2027-W02,50," }
  expect warnings_for(same_day).is_empty()
}

test "what isn't counted is mentioned" {
  rows = Rows { shipments: "P,A,2027-01-07,60,", receipts: "P,X,2027-01-08,60\nP,Y,2072-01-08,70" }
  expect warnings_for(rows) == [
    "Receipts of 60 may be goods in transit that were booked wrongly, so they count only once, when those are due.",
    "Left out 1 row from after 2027-01-08.",
  ]
}
