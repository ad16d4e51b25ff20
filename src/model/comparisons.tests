// Compares what the program found with what the models say. The tests that use these are beside the
// modules that they're about.

import ../assess { Assessment }
import ../calendar { Day }
import ../helpers { Rows }
import ../rebase
import ../shipping
import ../warnings { warnings }
import ./files { write_side, write_story }
import ./history { History, today, total }
import ./outlook
import ./releases { Moved, last_day }
import ./shipping_plan { Order, Situation }
import ./stories { Story, YearEnd, date, name }

pub fn story_day(day: Day) -> Int { day - date(0).day_number() }

pub fn assess_books(past: History) -> Assessment {
  books = past.entries()
  Rows {
    shipments: write_side("supplier", books.sent, []).book,
    receipts: write_side("manufacturer", books.received, []).book,
  }.assessment()
}

pub fn promise_warnings(found: Assessment) -> List<Text> {
  warnings(found).filter(text => text.starts_with("The forecast counts on"))
}

pub fn expect_books_match(found: Assessment, past: History) {
  books = past.books()
  settled = books.sent[..books.settled()]
  expect found.books.agreement?.shipment.number == settled.last().map(line => name(line.number))
  expect found.books.agreed_total() == total(settled)

  listed = found.books.differences.map(each => {
    "{each.number else ""} {each.day} {each.gap()} {each.status(found.today).label}"
  })

  modeled = books.differences().map(each => {
    "{name(each.number)} {date(each.day).day_number()} {each.gap} {each.reason}"
  })

  expect listed.sorted() == modeled.sorted()
  canceled = past.entries().canceled().filter(line => line.due >= today)
  expect warnings(found).last_items(canceled.size)
    == canceled.map(line => "Shipment {name(line.number)} is taken as canceled.")
  expect warnings(found).count(text => text.ends_with("canceled.")) == canceled.size
  expect found.in_transit() == total(books.moving())
  expect found.disputed() == books.differences().sum(each => each.gap) - total(books.moving())

  (lower, higher) = books.counts()
  expect found.supply.surely_arrived == lower
  expect found.supply.maybe_arrived == higher
}

// The rebased table's latest line gives the totals of every day from today on.
fn expect_rebased_match(found: Assessment, story: Story, arrived: Int) {
  lines = rebase.rebase(found)
  base = Int(found.books.agreed_total())
  due = outlook.standing(story).due
  arrivals = outlook.daily_arrivals(story, arrived)
  for day in today..=last_day {
    line = lines.last_where(each => story_day(each.day) <= day) else panic("today has a line")
    expect line.required.map(pieces => Int(pieces) + base) == due[day]
    expect line.promised.map(pieces => Int(pieces) + base) == outlook.promised_by(story, day)
    expect line.expected + base == arrived + arrivals[..day + 1].sum()
  }
}

pub fn expect_plan_matches(found: Assessment, story: Story, supplier_resets: Map<Int, Int?>) {
  situation = Situation {
    history: story.history,
    terms: story.terms,
    required: outlook.standing(story).due,
    arrivals: outlook.daily_arrivals(story, story.history.books().counts().0),
    supplier_resets,
  }

  expect situation.orders() == shipping.plan(found).map(row => Order {
    ship_on: story_day(row.ship_on),
    freight: row.freight.name,
    pieces: Int(row.quantity),
    supplier_total: Int(row.supplier_total),
    needed: story_day(row.needed),
    really_needed: row.really_needed.map(day => story_day(day)),
    not_promised: Int(row.not_promised),
  })
}

pub fn expect_story_matches(story: Story, supplier_ends: [YearEnd], manufacturer_ends: [YearEnd]) {
  found = write_story(story, supplier_ends, manufacturer_ends).assessment()
  (lower, higher) = story.history.books().counts()
  expect_books_match(found, story.history)
  expect_rebased_match(found, story, lower)
  expect_plan_matches(found, story, write_side("supplier", [], supplier_ends).amounts)
  expect promise_warnings(found) == [outlook.promise_warning(story)].filter_map(text => text)
  expect found.shortage == outlook.runs_short(story, lower)
  expect found.real_shortage == outlook.runs_short(story, higher)
  expect outlook.standing(story).changes == found.demand.changes.map(change => Moved {
    issued: story_day(change.issued),
    day: story_day(change.day),
    pieces: Int(change.quantity),
    was: Int(change.total_before),
    now: Int(change.total_after),
  })
}
