import random
import ./helpers { Rows, on }
import ./model/comparisons { assess_books, expect_books_match, expect_story_matches }
import ./model/history
import ./model/stories { Story, YearEnd, busy_story, year_ends }

test "busy books are reconciled as the model says" (seed: u64) {
  var rng = random.new(seed)
  for _ in 0..20 {
    past = history.busy(edit rng)
    expect_books_match(assess_books(past), past)
  }
}

test "the program agrees with the model, whatever the resets" (
  story: Story,
  supplier_ends: List<YearEnd>,
  manufacturer_ends: List<YearEnd>,
) {
  expect_story_matches(story, supplier_ends, manufacturer_ends)
}

test "rolling releases are followed as the model says" (seed: u64) {
  var rng = random.new(seed)
  for _ in 0..5 {
    expect_story_matches(busy_story(edit rng), year_ends(edit rng), year_ends(edit rng))
  }
}

test "returns that take a total below 0 are neither a promise nor demand" {
  rows = Rows { shipments: each("", "P,,2026-12-01,-30,"), receipts: "P,,2026-12-01,-30" }
  expect rows.assessment().verdict() == :no_demand
  expect Rows { ..rows, demand: "P,2027-01-04,2027-01-08,10," }.assessment().shortage?.quantity
    == 40
}

test "a receipt that the supplier hasn't booked isn't counted again as a promise" {
  found = Rows {
    shipments: "P,A,2026-12-01,100,",
    receipts: "P,A,2026-12-04,100\nP,{each("B", "A", "")},2027-01-07,200",
    demand: "P,2027-01-04,2027-01-18,300,",
    promises: "P,2027-01-04,2027-W02,200,",
  }.assessment()

  expect found.verdict() == :short
  expect found.real_shortage == Shortage { day: on("2027-01-18"), quantity: 100 }
}

test "the soonest shortage is listed first, and changed demand before the parts that are fine" {
  rows = Rows {
    parts: ["fine", "changed", "later", "sooner"].map(part => "{part},2026-01-01,3,7\n").join(""),
    demand: """
      changed,2027-01-04,2027-01-12,5,
      changed,2027-01-08,2027-01-12,0,
      later,2027-01-08,2027-01-13,5,
      sooner,2027-01-08,2027-01-12,5,
      """,
  }

  day = on("2027-01-08")
  expect assess_all(parts.load(rows.sheets(), day), day).map(each => each.part.name)
    == ["sooner", "later", "changed", "fine"]
}
