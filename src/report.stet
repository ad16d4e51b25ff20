// The report that a planner reads: a summary, and then a section on each part.

import printf
import ./assess { Assessment }
import ./calendar { Day, show_day }
import ./forecast { Shortage }
import ./tables { Table }
import ./warnings { warnings }

pub fn full(assessments: [Assessment], today: Day) -> Text {
  var report = "As of {show_day(today)}\n\n{tables.summary(assessments).aligned()}"
  for assessment in assessments { report.add(section(assessment)) }
  report
}

fn section(assessment: Assessment) -> Text {
  var text = "\n== {printf.replace_control_chars(assessment.part.name)} ==\n"
  text.add("{outlook(assessment)}\n{last_agreed(assessment)}\n")
  for warning in warnings(assessment) {
    text.add("Warning: {printf.replace_control_chars(warning)}\n")
  }

  text.add("\n{tables.totals(assessment).aligned()}")
  scope = tables.Scope.one(assessment)
  text.add(titled("Differences since the last agreement", tables.differences(scope)))
  text.add(titled("Demand changed inside the no-change period", tables.changes(scope)))
  text.add(titled("Schedules, counted from the last agreement", tables.schedules(scope)))
  text.add(titled("Shipping plan", tables.plan(scope)))
  text
}

fn titled(title: Str, contents: Table) -> Text {
  if contents.rows.is_empty() { "" } else { "\n{title}:\n{contents.aligned()}" }
}

fn outlook(assessment: Assessment) -> Text {
  last =
    assessment.demand.schedule.points.last() else return "The manufacturer has issued no schedule."
  first = assessment.shortage
    else return "Covered to the end of the manufacturer's schedule, {show_day(last.day)}."
  opening = "Runs short {how_short(first)}."
  real = assessment.real_shortage
    else return "{opening} If the higher count of what has arrived is right, it's covered."

  if real == first { return opening }
  "{opening} If the higher count is right, it still does {how_short(real)}."
}

fn how_short(shortage: Shortage) -> Text { "on {show_day(shortage.day)}, by {shortage.quantity}" }

fn last_agreed(assessment: Assessment) -> Text {
  last = assessment.books.agreement
    else return "Last agreed at 0 on {show_day(assessment.part.since)}, and at no shipment since."

  number = last.shipment.number else panic("an agreed shipment has a number")
  "Last agreed at shipment {printf.replace_control_chars(number)} of {show_day(last.shipment.day)}, on a total of {last.total}."
}
