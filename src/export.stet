// One of the report's tables for all the parts, as CSV for a spreadsheet.

import csv
import printf
import ./assess { Assessment }
import ./tables

pub type Export = summary | differences | changes | schedules | warnings | plan

pub fn as_csv(export: Export, assessments: [Assessment]) -> Text {
  write(match export {
    :summary => tables.summary(assessments)
    :differences => tables.differences(:all(assessments))
    :changes => tables.changes(:all(assessments))
    :schedules => tables.schedules(:all(assessments))
    :warnings => tables.warning_list(:all(assessments))
    :plan => tables.plan(:all(assessments))
  })
}

// The names come from the other company, so no cell may run as a formula or control a terminal.
fn write(contents: tables.Table) -> Text {
  var writer = csv.Writer.for_people(',', line_ending: :lf)
  writer.write_row(contents.columns.map(column => column.title))
  for row in contents.rows {
    writer.write_row(row.map(cell => printf.replace_control_chars(cell)))
  }

  writer.take_text()
}
