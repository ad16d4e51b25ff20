import ./helpers { Rows }

fn report_on(rows: Rows) -> Text { section(rows.assessment()) }

test "a part with no schedule isn't called covered" {
  expect report_on(Rows {}).contains(
    "The manufacturer has issued no schedule.\nLast agreed at 0 on 2026-01-01, and at no shipment since.\n"
  )
}

test "a shortage with no dispute is stated once" {
  expect report_on(Rows { demand: "P,2027-01-04,2027-01-12,5," })
    .contains("\nRuns short on 2027-01-12, by 5.\n")
}

test "a name can't send codes to the terminal" {
  report = report_on(Rows {
    parts: "\u{1b}P,2026-01-01,3,7",
    shipments: "\u{1b}P,\u{1b}A,2027-01-04,5,\n\u{1b}P,\u{1b}B,2027-01-05,9,",
    receipts: "\u{1b}P,\u{1b}A,2027-01-07,5",
  })

  expect not report.contains("\u{1b}")
}
