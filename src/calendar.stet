// Days, weeks and working days.

import time
import ./sheets { CalendarCells, Row, Sheets, Source }

// A count of days from 1970-01-01. It's a plain Int, since a due date may lie past the last Date.
pub type Day = Int

pub table Weekday {
  monday
  tuesday
  wednesday
  thursday
  friday
  saturday
  sunday
}

// Returns 0 for a Monday, up to 6 for a Sunday. Day 0 was a Thursday. Claims ask about every
// day, so this mustn't overflow.
fn days_since_monday(day: Day) -> Int { (day.floor_mod(7) + 3) % 7 }

// A choice of days of the week. Monday comes first.
pub data Weekdays { chosen: [Bool; 7] = [true; 7] }

// Reads names in any case, with spaces between them.
pub fn Weekdays.parse(text: Str) -> Weekdays? {
  var chosen = [false; 7]
  for name in text.split(' ') {
    if not name.is_empty() {
      chosen[Int(try Weekday.from_name(name.lower_ascii()))] = true
    }
  }

  Weekdays { chosen }
}

pub fn show_day(day: Day) -> Text {
  number = time.DayNumber.of(day) else {
    return if day < 0 { "before 0000-01-01" } else { "after 9999-12-31" }
  }

  "{time.Date.from_day_number(number)}"
}

// A week that runs from Monday to Sunday.
pub data Week { monday: Day }

// Reads an ISO 8601 week such as 2027-W02, or any date in the week.
pub fn Week.parse(text: Str) -> Week? {
  if time.Date.parse(text) is some(date) { return Week.around(date.day_number()) }

  (year_digits, some(week_digits)) = text.cut_text("-W") else return none
  if year_digits.size != 4 or week_digits.size != 2 { return none }
  year = Int(try year_digits.parse_digits(10))
  number = Int(try week_digits.parse_digits(10))

  // January 4 is always in a year's first week, and December 28 in its last.
  first = Week.around((try time.Date.of(year, 1, 4)).day_number())
  monday = first.monday + 7 * (number - 1)
  if number < 1 or monday > (try time.Date.of(year, 12, 28)).day_number() { return none }
  Week { monday }
}

fn Week.around(day: Day) -> Week { Week { monday: day - days_since_monday(day) } }

// The days on which the manufacturer takes deliveries. The supplier is taken to work the same ones.
pub data Calendar {
  weekdays: [Bool; 7] = [true, true, true, true, true, false, false],  // Monday comes first.
  exceptions: Map<Day, Bool> = Map(),  // Holidays are false, and extra working days are true.
} where weekdays.has(true)

pub fn Calendar.read(sheets: Sheets) -> Calendar {
  var weekdays = Calendar {}.weekdays, exceptions = Map<Day, Bool>(), seen = Set<Text>()
  for Row { source, cells } in sheets.rows<CalendarCells>(:calendar) {
    name = cells.day.lower_ascii()
    if seen.has(name) { fail source.problem("{cells.day} is listed twice") }
    seen.add(name)

    if Weekday.from_name(name) is some(weekday) {
      weekdays[Int(weekday)] = cells.working is :yes
    } else {
      date = time.Date.parse(name)
        else fail source.problem("day: must be a date, or a weekday such as saturday")
      exceptions[date.day_number()] = cells.working is :yes
    }
  }

  if not weekdays.has(true) {
    fail Source { sheet: :calendar, line: 1 }.problem("no day of the week is a working day")
  }

  Calendar { weekdays, exceptions }
}

pub fn Calendar.is_working(self, day: Day) -> Bool {
  @exceptions.get(day) else @weekdays[days_since_monday(day)]
}

pub fn Calendar.first_working_day(self, from: Day) -> Day {
  claim result >= from and @is_working(result)
  claim every day in from..result { not @is_working(day) }

  var day = from
  while not @is_working(day) { day += 1 }

  day
}

pub fn Calendar.last_working_day(self, through: Day) -> Day {
  claim result <= through and @is_working(result)
  claim every day in result + 1..through + 1 { not @is_working(day) }

  var day = through
  while not @is_working(day) { day -= 1 }

  day
}

// A pickup on a holiday is skipped, not moved.
pub fn Calendar.has_pickup(self, pickup_days: Weekdays, day: Day) -> Bool {
  pickup_days.chosen[days_since_monday(day)] and @is_working(day)
}

pub fn Calendar.last_pickup(self, pickup_days: Weekdays, from: Day, through: Day) -> Day? {
  claim if result is some(last) { from <= last <= through and @has_pickup(pickup_days, last) }
  claim every day: Day {
    if from <= day <= through and @has_pickup(pickup_days, day) {
      result is some(last) and day <= last
    }
  }

  // If none of these weekdays is worked, there may be no pickup in thousands of years.
  if Weekday.all.all(day => not pickup_days.chosen[Int(day)] or not @weekdays[Int(day)]) {
    extra_days = @exceptions.keys().filter(day => @has_pickup(pickup_days, day))
    return extra_days.filter(day => from <= day <= through).max()
  }

  for day in reverse from..through + 1 {
    if @has_pickup(pickup_days, day) { return day }
  }

  none
}

// A promise may be thousands of years off, so this counts whole weeks, and then the exceptions.
pub fn Calendar.count_pickups(self, pickup_days: Weekdays, from: Day, through: Day) -> Int {
  var count = 0
  for first in from..min(from + 7, through + 1) {
    weekday = days_since_monday(first)
    if pickup_days.chosen[weekday] and @weekdays[weekday] { count += (through - first) / 7 + 1 }
  }

  for day, is_worked in @exceptions {
    if day < from or day > through { continue }
    weekday = days_since_monday(day)
    if pickup_days.chosen[weekday] and is_worked != @weekdays[weekday] {
      count += if is_worked { 1 } else { -1 }
    }
  }

  count
}

// Returns the day on which a promise for this week is assumed to arrive, which is its last working
// day. A week with no working day delivers on the first one after it.
pub fn Calendar.arrival(self, week: Week) -> Day {
  claim result >= week.monday and @is_working(result)

  // It's never early: the week has no working day left after it.
  claim every day in week.monday..week.monday + 7 {
    if @is_working(day) { day <= result }
  }

  // It only leaves the week when there's no working day before it.
  claim if result >= week.monday + 7 {
    every day in week.monday..result { not @is_working(day) }
  }

  for day in reverse week.monday..week.monday + 7 {
    if @is_working(day) { return day }
  }

  @first_working_day(week.monday + 7)
}
