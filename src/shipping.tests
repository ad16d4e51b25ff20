import random
import ./export { Export }
import ./helpers { Rows, on }
import ./model/comparisons { expect_plan_matches, expect_story_matches, story_day }
import ./model/files { write_story }
import ./model/history { Delay, Pieces, today }
import ./model/outlook
import ./model/releases { last_day }
import ./model/shipping_plan { PackSize, Terms, TruckSize, WeekdayNumber }
import ./model/stories { Story, busy_story, coming_day, crowded_story, date }

// 100 have come. The plan is 50 by express today, 30 on 2027-01-12 and 40 on 2027-01-15.
fn three_rows() -> Rows {
  Rows {
    shipments: "P,A,2026-12-01,100,",
    receipts: "P,A,2026-12-04,100",
    demand: """
      P,2027-01-08,2027-01-08,150,
      P,2027-01-08,2027-01-15,180,
      P,2027-01-08,2027-01-18,220,
      """,
  }
}

fn supplier_totals(resets: Str) -> List<Quantity> {
  plan(Rows { ..three_rows(), resets }.assessment()).map(row => row.supplier_total)
}

test "a coming reset restarts the supplier's total when its day ends" {
  expect supplier_totals("supplier,2027-01-07,,,") == [50, 80, 120]
  expect supplier_totals("supplier,2027-01-08,,,") == [150, 30, 70]
  expect supplier_totals("supplier,2027-01-12,,,") == [150, 180, 40]
  expect supplier_totals(each("supplier,2027-01-15,,,", "manufacturer,2027-01-12,,,"))
    == [150, 180, 220]
}

test "a coming reset takes off its amount, and never its schedule's" {
  expect supplier_totals("supplier,2027-01-12,P,200,7") == [150, 180, 20]
  expect supplier_totals("supplier,2027-01-12,P,,7") == [150, 180, 40]
}

test "coming resets are taken by date" {
  expect supplier_totals("supplier,2027-01-14,P,45,\nsupplier,2027-01-13,,,") == [150, 180, -5]
  expect supplier_totals("supplier,2027-01-14,,,\nsupplier,2027-01-13,P,45,") == [150, 180, 40]
}

test "a row that only a dispute calls for isn't really needed" {
  found = plan(Rows { ..three_rows(), receipts: "P,A,2026-12-04,20" }.assessment())
  expect found.map(row => row.quantity) == [130, 30, 40]
  expect found.map(row => row.really_needed) == [on("2027-01-08"), none, none]
}

test "a promise goes to the earlier rows first, even if it's too late for them" {
  (total, last) = each((180, 40), (210, 10), (900, 0))
  found = plan(Rows { ..three_rows(), promises: "P,2027-01-04,2027-W02,{total}," }.assessment())
  expect found.map(row => row.not_promised) == [50, 0, last]
}

test "a part with no demand has no rows, even if returns took its total below 0" {
  expect plan(Rows { receipts: "P,,2026-12-01,-30" }.assessment()).is_empty()
}

test "a part that needs nothing has no rows" {
  expect plan(Rows { ..three_rows(), demand: "P,2027-01-08,2027-01-18,100," }.assessment())
    .is_empty()
}

test "long plans follow the model, through holidays and coming resets" (seed: u64) {
  var rng = random.new(seed)
  for _ in 0..5 {
    var story = busy_story(edit rng)
    story.history.transit_days = Delay(rng.below(7))
    story.history.holidays = List.filled_by(rng.below(6), _ => coming_day(edit rng))
    story.terms = Terms {
      pack: PackSize(1 + rng.below(6)),
      pickup_days: List.filled_by(rng.below(5), _ => WeekdayNumber(rng.below(7))),
    }

    for edit release in story.releases {
      release.needs = List.filled_by(10, _ => (coming_day(edit rng), Pieces(rng.below(10))))
    }

    // No schedule is counted on a day after these, so they change no other file.
    var rows = write_story(story), amounts = Map<Int, Int?>()
    for day in reverse today + 3..last_day {
      if rng.below(6) > 0 { continue }
      amount: Int? = if rng.below(2) == 0 { none } else { rng.below(10) }
      amounts[day] = amount
      rows.resets.add("supplier,{date(day)},P,{amount.map(given => "{given}") else ""},\n")
    }

    expect_plan_matches(rows.assessment(), story, amounts)

    story.terms.max_packs = TruckSize(1 + rng.below(8))
    limited = Rows { ..write_story(story), resets: rows.resets }
    expect_plan_matches(limited.assessment(), story, amounts)
  }
}

test "the plan leaves room for what has left today, as the model says" (seed: u64) {
  var rng = random.new(seed)
  for _ in 0..5 { expect_story_matches(crowded_story(edit rng), [], []) }
}

test "a limit changes only a plan that exceeds it, and the warning about promises" (
  story: Story,
  most: TruckSize,
) {
  unlimited = [write_story(story.with_limit(none)).assessment()]
  limited = [write_story(story.with_limit(most)).assessment()]
  terms = story.with_limit(most).terms
  is_exceeded = plan(unlimited[0]).any(row => {
    room = terms.room(story.history.books().sent, story_day(row.ship_on)) else panic("it's limited")
    row.freight is :normal and row.quantity > room * terms.pack
  })

  (with_limit, without) = (
    outlook.promise_warning(story.with_limit(most)),
    outlook.promise_warning(story.with_limit(none)),
  )
  for choice in Export.all {
    is_changed = export.as_csv(choice, limited) != export.as_csv(choice, unlimited)
    expect is_changed == match choice {
      :plan => is_exceeded
      :warnings => with_limit != without
      :summary => (with_limit is none) != (without is none)
      else => false
    }
  }
}
