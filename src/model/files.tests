// Writes a story down as the two sides would, each in its own running totals.

import ../helpers { Rows }
import ./history { History, Line, today }
import ./releases { NearDay, Release, last_day }
import ./stories { Story, YearEnd, date, name }

const weekday_names = ["monday", "tuesday", "wednesday", "thursday", "friday", "saturday", "sunday"]

// One side's files. `taken` says how much its resets had taken off its schedule by each day. It
// ends at a coming reset that has no amount, since no row may count from after one.
pub data Written {
  book: Text = "",
  resets: Text = "",
  taken: List<Int> = [],
  amounts: Map<Int, Int?> = Map(),  // Each reset's `amount`, by its day.
}

pub fn write_side(side: Str, lines: [Line], year_ends: [YearEnd]) -> Written {
  var written = Written {}, running = 0, taken = 0
  for day in 0..=last_day {
    written.taken.push(taken)
    for line in lines {
      if line.day != day { continue }
      running += line.pieces
      due = if line.states_due {
        ",{date(line.due)}"
      } else if side == "supplier" {
        ","
      } else {
        ""
      }

      written.book.add("P,{name(line.number)},{date(day)},{running}{due}\n")
    }

    year_end = year_ends.first_where(each => each.day == day) else continue
    (cells, off_book, off_schedule): (Text, Int, Int) = match year_end.style {
      :closing => (",,", running, running)
      :stated(amount) => ("P,{amount},", amount, amount)
      :separate(book, schedule) => ("P,{book},{schedule}", book, schedule)
    }

    written.resets.add("{side},{date(day)},{cells}\n")
    written.amounts[day] = if year_end.style is :closing { none } else { off_book }
    if day >= today and year_end.style is :closing { break }
    running -= off_book
    taken += off_schedule
  }

  written
}

// The last two cells of a schedule's row: its total in that side's count, and `counted_on`. A
// release that's used can't count from after a reset with no amount that it was issued before.
fn Written.cells(self, pieces: Int, issued: Int, counted_on: NearDay?) -> Text {
  var day = min(counted_on.map(stated => Int(stated)) else issued, @taken.size - 1)
  for reset_day, amount in @amounts {
    if amount is none and issued <= min(reset_day, today) { day = min(day, reset_day) }
  }

  "{pieces - @taken[day]},{if counted_on is none { "" } else { "{date(day)}" }}"
}

fn Written.release(self, release: Release) -> Text {
  var text = ""
  for day in release.row_days() {
    counted_on =
      release.recounts.first_where(((from, _)) => from <= day).map(((_, stated)) => stated)
    text.add(
      "P,{date(release.issued)},{date(day)},{@cells(release.due_by(day), release.issued, counted_on)}\n"
    )
  }

  text
}

pub fn write_story(
  story: Story,
  supplier_ends: [YearEnd] = [],
  manufacturer_ends: [YearEnd] = [],
) -> Rows {
  books = story.history.entries()
  supplier = write_side("supplier", books.sent, supplier_ends)
  manufacturer = write_side("manufacturer", books.received, manufacturer_ends)
  var rows = Rows {
    parts: "P,2026-01-01,{story.history.transit_days},{story.no_change_days}",
    shipments: supplier.book,
    receipts: manufacturer.book,
    demand: releases.one_a_day(story.releases)
      .reversed()
      .map(release => manufacturer.release(release))
      .join(""),
    resets: supplier.resets + manufacturer.resets,
  }

  for week in 0..6 {
    cells = supplier.cells(
      story.promised_through(week),
      story.promised_on,
      story.promises_counted_on[week],
    )
    rows.promises.add("P,{date(story.promised_on)},{date(week * 7)},{cells}\n")
  }

  for day in Set.of(story.history.holidays) { rows.calendar.add("{date(day)},no\n") }
  rows.with_terms(
    "{story.terms.pack}",
    story.terms.pickup_days.map(day => weekday_names[day]).join(" "),
    story.terms.max_packs.map(most => "{most}") else "",
  )
}
