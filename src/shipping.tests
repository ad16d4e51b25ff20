import ./helpers { Rows, on }

// 100 have come. The plan is 50 by express today, 30 on 2027-01-12 and 40 on 2027-01-15.
fn three_rows() -> Rows {
  Rows {
    shipments: "P,A,2026-12-01,100,",
    receipts: "P,A,2026-12-04,100",
    demand: """
      P,2027-01-08,2027-01-08,150,
      P,2027-01-08,2027-01-15,180,
      P,2027-01-08,2027-01-18,220,
      """,
  }
}

fn supplier_totals(resets: Str) -> List<Quantity> {
  plan(Rows { ..three_rows(), resets }.assessment()).map(row => row.supplier_total)
}

test "a coming reset restarts the supplier's total when its day ends" {
  expect supplier_totals("supplier,2027-01-07,,,") == [50, 80, 120]
  expect supplier_totals("supplier,2027-01-08,,,") == [150, 30, 70]
  expect supplier_totals("supplier,2027-01-12,,,") == [150, 180, 40]
  expect supplier_totals(each("supplier,2027-01-15,,,", "manufacturer,2027-01-12,,,"))
    == [150, 180, 220]
}

test "a coming reset takes off its amount, and never its schedule's" {
  expect supplier_totals("supplier,2027-01-12,P,200,7") == [150, 180, 20]
  expect supplier_totals("supplier,2027-01-12,P,,7") == [150, 180, 40]
}

test "coming resets are taken by date" {
  expect supplier_totals("supplier,2027-01-14,P,45,\nsupplier,2027-01-13,,,") == [150, 180, -5]
  expect supplier_totals("supplier,2027-01-14,,,\nsupplier,2027-01-13,P,45,") == [150, 180, 40]
}

test "a row that only a dispute calls for isn't really needed" {
  found = plan(Rows { ..three_rows(), receipts: "P,A,2026-12-04,20" }.assessment())
  expect found.map(row => row.quantity) == [130, 30, 40]
  expect found.map(row => row.really_needed) == [on("2027-01-08"), none, none]
}

test "a promise goes to the earlier rows first, even if it's too late for them" {
  (total, last) = each((180, 40), (210, 10), (900, 0))
  found = plan(Rows { ..three_rows(), promises: "P,2027-01-04,2027-W02,{total}," }.assessment())
  expect found.map(row => row.not_promised) == [50, 0, last]
}

test "a part with no demand has no rows, even if returns took its total below 0" {
  expect plan(Rows { receipts: "P,,2026-12-01,-30" }.assessment()).is_empty()
}

test "a part that needs nothing has no rows" {
  expect plan(Rows { ..three_rows(), demand: "P,2027-01-08,2027-01-18,100," }.assessment())
    .is_empty()
}
