// One of the report's tables for all the parts, as CSV for a spreadsheet.

import csv
import printf
import ./assess { Assessment }
import ./tables
import ./warnings { warnings }

pub type Export = summary | differences | changes | schedules | warnings | plan

pub fn as_csv(export: Export, assessments: [Assessment]) -> Text {
  match export {
    :summary => write(tables.summary(assessments))
    :differences =>
      by_part(tables.difference_columns(), assessments, each => tables.differences(each).rows)
    :changes => by_part(tables.change_columns(), assessments, each => tables.changes(each).rows)
    :schedules =>
      by_part(tables.schedule_columns(), assessments, each => tables.schedules(each).rows)
    :warnings => by_part(
      [tables.Column { title: "Warning" }],
      assessments,
      each => warnings(each).map(text => List.filled(1, text)),
    )
    :plan => by_part(tables.plan_columns(), assessments, each => tables.plan(each).rows)
  }
}

// Joins the parts' rows, with each one's name in front.
fn by_part(
  columns: [tables.Column],
  assessments: [Assessment],
  rows_of: fn(Assessment) -> List<List<Text>>,
) -> Text {
  var rows = List<List<Text>>()
  for assessment in assessments {
    for row in rows_of(assessment) { rows.push([assessment.part.name] + row) }
  }

  write(tables.Table { columns: [tables.Column { title: "Part" }] + columns, rows })
}

// The names come from the other company, so no cell may run as a formula or control a terminal.
fn write(contents: tables.Table) -> Text {
  var writer = csv.Writer.for_people(',', line_ending: :lf)
  writer.write_row(contents.columns.map(column => column.title))
  for row in contents.rows {
    writer.write_row(row.map(cell => printf.replace_control_chars(cell)))
  }

  writer.take_text()
}
