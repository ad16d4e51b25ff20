// Models a story's arrivals, shortages and promise warning a day at a time. It works in plain
// quantities, and calls nothing of the program's.

import ../forecast { Shortage }
import ./history { today, total }
import ./releases { last_day }
import ./stories { Story, date }

fn promise_day(story: Story, week: Int) -> Int {
  var last: Int? = none
  for day in week * 7..week * 7 + 7 {
    if story.history.works_on(day) { last = day }
  }

  last else story.history.next_working_day(week * 7)
}

// What comes on each day: the trucks on the road, and what each promise adds to all that's before
// it.
pub fn daily_arrivals(story: Story, arrived: Int) -> List<Int> {
  books = story.history.books()
  var arrivals = List.filled(last_day + 1, 0)
  var covered = max(total(books.sent), arrived + total(books.moving()))
  for truck in books.moving() { arrivals[truck.due] += truck.pieces }

  for week in 0..6 {
    if promise_day(story, week) >= today and story.promised_through(week) > covered {
      arrivals[promise_day(story, week)] += story.promised_through(week) - covered
      covered = story.promised_through(week)
    }
  }

  arrivals
}

pub fn standing(story: Story) -> releases.Standing {
  releases.follow(story.releases, story.history.books().received, story.no_change_days)
}

pub fn runs_short(story: Story, arrived: Int) -> Shortage? {
  arrivals = daily_arrivals(story, arrived)
  due = standing(story).due
  if due[last_day] is none { return none }

  for day in today..=last_day {
    missing = (due[day] else 0) - arrived - arrivals[..day + 1].sum()
    if missing > 0 {
      return Shortage { day: date(day).day_number(), quantity: missing }
    }
  }

  none
}

pub fn promised_by(story: Story, day: Int) -> Int? {
  for week in reverse 0..6 {
    if promise_day(story, week) <= day { return story.promised_through(week) }
  }

  none
}

// What's said of the promises that can't be kept, if there are any.
pub fn promise_warning(story: Story) -> Text? {
  shipped = total(story.history.books().sent)
  var by_pickups: Text? = none, by_transit: Text? = none
  for day in today..=last_day {
    if not [0, 1, 2, 3, 4, 5].any(week => promise_day(story, week) == day) { continue }
    unshipped = (promised_by(story, day) else panic("it's a promise's day")) - shipped
    opening = "The forecast counts on {unshipped} promised by {date(day)}"
    if unshipped > 0 and day < today + story.history.transit_days {
      days = Int(story.history.transit_days).with_noun("day", "days")
      by_transit = "{opening}, which haven't been shipped and take {days} to arrive."
    }

    if by_pickups is none
        and story.terms.can_bring(story.history, day) is some(most)
        and most < unshipped {
      by_pickups = "{opening}, but pickups can bring only {most} by then."
    }
  }

  by_transit else by_pickups
}
