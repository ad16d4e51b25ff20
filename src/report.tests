import time
import ./assess { assess }
import ./helpers { Rows }
import ./parts

fn report_on(rows: Rows) -> Text { section(rows.assessment()) }

test "a part with no schedule isn't called covered" {
  expect report_on(Rows {}).contains(
    "The manufacturer has issued no schedule.\nLast agreed at 0 on 2026-01-01, and at no shipment since.\n"
  )
}

test "a shortage with no dispute is stated once" {
  expect report_on(Rows { demand: "P,2027-01-04,2027-01-12,5," })
    .contains("\nRuns short on 2027-01-12, by 5.\n")
}

test "a name can't send codes to the terminal" {
  report = report_on(Rows {
    parts: "\u{1b}P,2026-01-01,3,7",
    shipments: "\u{1b}P,\u{1b}A,2027-01-04,5,\n\u{1b}P,\u{1b}B,2027-01-05,9,",
    receipts: "\u{1b}P,\u{1b}A,2027-01-07,5",
  })

  expect not report.contains("\u{1b}")
}

test "a shipment's number in a warning can't send codes to the terminal" {
  report = report_on(Rows {
    shipments: "P,\u{1b}A,2027-01-04,5,\nP,\u{1b}B,2027-01-07,9,",
    receipts: "P,\u{1b}B,2027-01-06,4",
  })

  expect report.count("Warning: Shipment \u{fffd}") == 2 and not report.contains("\u{1b}")
}

test "any dates and totals are reported on or refused, and never crash" (
  dates: [time.Date; 6],
  totals: [Int; 6],
  days: u16,
  today: time.Date,
) {
  rows = Rows {
    parts: "P,0000-01-01,{days},{days}",
    shipments: "P,,{dates[0]},{totals[0]},\nP,A,{today},{Int.max_value()},",
    receipts: "P,,{dates[1]},{totals[1]}",
    demand: "P,{dates[2]},{dates[3]},{totals[2]},\nP,{today},{dates[4]},{totals[3]},",
    promises: "P,{today},{dates[5]},{totals[4]},",
    resets: "supplier,{dates[1]},,,\nmanufacturer,{dates[0]},P,{totals[5]},",
  }

  loaded = parts.load(rows.sheets(), today.day_number()) catch _ { return }
  expect section(assess(loaded[0], today.day_number())).starts_with("\n== P ==\n")
}

test "totals that together are too large for an Int stay exact" {
  rows = Rows {
    demand: "P,2027-01-04,2027-01-12,{Int.max_value()},",
    resets: "manufacturer,2026-12-31,P,{Int.max_value()},",
  }

  expect report_on(rows).contains("Runs short on 2027-01-12, by 18446744073709551614.")
}

test "a plan for the largest pack stays exact" {
  rows = Rows {
    demand: "P,2027-01-04,2027-01-12,1,",
    resets: "manufacturer,2026-12-31,P,{Int.max_value()},",
  }

  expect report_on(rows.with_terms("{Int.max_value()}"))
    .contains("2027-01-08  normal   18446744073709551614  18446744073709551614  2027-01-12")
}

test "a part that needs nothing has no shipping plan" {
  rows = Rows { demand: each("", "P,2027-01-04,2027-01-12,0,") }
  expect not report_on(rows).contains("Shipping plan")
}
