import ./helpers { on }

const second_week = Week { monday: 20_829 }  // 2027-01-11

expect Week.parse("2027-W02") == second_week
expect Week.parse("2027-01-17") == second_week
expect Week.parse("2026-W53") == Week { monday: on("2026-12-28") }
expect Week.parse("2026-W01") == Week { monday: on("2025-12-29") }
expect Week.parse(each("2027-W53", "2027-W00", "2027-W2", "27-W02", "2027-W+2", "")) is none

expect show_day(on("2027-01-08")) == "2027-01-08"
expect show_day(on("9999-12-31") + 1) == "after 9999-12-31"
expect show_day(on("0000-01-01") - 1) == "before 0000-01-01"

test "weeks and weekdays agree with the standard library's" (date: time.Date) {
  expect days_since_monday(date.day_number()) + 1 == date.weekday()

  (year, number) = date.iso_week()

  // The first two days of the year 0 are in a week of the year -1, which can't be written.
  if year >= 0 {
    expect Week.parse("{year.zero_pad(4)}-W{number.zero_pad(2)}") == Week.parse("{date}")
  }
}

test "a promise arrives on Friday in an ordinary week" {
  expect Calendar {}.arrival(second_week) == on("2027-01-15")
}

test "a holiday or a worked Saturday moves the last working day" {
  holiday = Calendar { exceptions: Map.of_pairs([(on("2027-01-15"), false)]) }
  expect holiday.arrival(second_week) == on("2027-01-14")

  overtime = Calendar { exceptions: Map.of_pairs([(on("2027-01-16"), true)]) }
  expect overtime.arrival(second_week) == on("2027-01-16")
}

test "a promise for a shutdown week arrives after it, and not before" {
  var calendar = Calendar {}
  for day in on("2027-01-11")..=on("2027-01-18") { calendar.exceptions[day] = false }
  expect calendar.arrival(second_week) == on("2027-01-19")
}

type NearDay = Int where -20 <= it <= 20

test "counting pickups by the week gives what trying each day does" (
  weekdays: [Bool; 7],
  exceptions: List<(NearDay, Bool)>,
  pickup_days: Weekdays,
  from: NearDay,
  through: NearDay,
) {
  if not weekdays.has(true) { return }
  calendar = Calendar {
    weekdays,
    exceptions: Map.of(exceptions, ((day, works)) => (Int(day), works)),
  }

  var count = 0
  for day in from..through + 1 {
    if calendar.has_pickup(pickup_days, day) { count += 1 }
  }

  expect calendar.count_pickups(pickup_days, from, through) == count
}
