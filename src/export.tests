import ./helpers { Rows }
import ./model/files { write_story }
import ./model/stories { Story, YearEnd }
import ./shipping

test "a table with no rows still has its header" {
  expect as_csv(:changes, []) == "Part,Issued,Date,Change,Total was,Total is\n"
}

test "a name can't run as a formula, and signed numbers stay numbers" {
  rows = Rows {
    parts: "=P,2026-01-01,3,7",
    demand: "=P,2027-01-04,2027-01-12,5,\n=P,2027-01-08,2027-01-11,5,",
  }

  // The library quotes every cell of a row in which one starts with a sign.
  expect as_csv(:changes, [rows.assessment()]) == """
    Part,Issued,Date,Change,Total was,Total is
    "'=P","2027-01-08","2027-01-11","+5","0","5"
    "'=P","2027-01-08","2027-01-12","-5","5","5"

    """
}

test "a name can't send codes to the terminal" {
  rows = Rows {
    parts: "\u{1b}P,2026-01-01,3,7",
    shipments: "\u{1b}P,\u{1b}A,2027-01-04,5,\n\u{1b}P,\u{1b}B,2027-01-05,9,",
    receipts: "\u{1b}P,\u{1b}A,2027-01-07,5",
    demand: "\u{1b}P,2027-01-04,2027-01-12,5,\n\u{1b}P,2027-01-08,2027-01-12,50,",
  }

  text = as_csv(each(Export.all), [rows.assessment()])
  expect text.contains("\u{fffd}P") and not text.contains("\u{1b}")
}

fn plan_without_totals(found: Assessment) -> List<shipping.Row> {
  shipping.plan(found).map(row => shipping.Row { ..row, supplier_total: 0 })
}

test "resets change nothing in any exported table, but for the plan's Supplier total" (
  story: Story,
  supplier_ends: List<YearEnd>,
  manufacturer_ends: List<YearEnd>,
) {
  plain = [write_story(story).assessment()]
  reset = [write_story(story, supplier_ends, manufacturer_ends).assessment()]
  for choice in Export.all {
    if choice is :plan {
      expect plan_without_totals(reset[0]) == plan_without_totals(plain[0])
    } else {
      expect as_csv(choice, reset) == as_csv(choice, plain)
    }
  }
}
