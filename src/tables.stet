// The tables of the report.

import unicode
import ./assess { Assessment }
import ./calendar { Day, show_day }
import ./schedule { Quantity }

pub data Column { title: Text, is_number: Bool = false }

pub data Table { columns: List<Column>, rows: List<List<Text>> }

fn words(title: Str) -> Column { Column { title } }

fn numbers(title: Str) -> Column { Column { title, is_number: true } }

fn day_cell(day: Day?) -> Text { day.map(known => show_day(known)) else "" }

fn number_cell(quantity: Quantity?) -> Text { quantity.map(known => "{known}") else "" }

pub fn Table.aligned(self) -> Text {
  alignments = @columns.map(column => if column.is_number { unicode.Align.right } else { :left })
  unicode.format_table([@columns.map(column => column.title)] + @rows, alignments)
}

pub fn summary(assessments: [Assessment]) -> Table {
  Table {
    columns: [
      words("Part"),
      words("Status"),
      words("First short"),
      numbers("By"),
      words("Really short"),
      numbers("In transit"),
      numbers("Disputed"),
      numbers("Changes"),
      words("Last agreed"),
    ],
    rows: assessments.map(each => [
      each.part.name,
      each.verdict().label,
      day_cell(each.shortage?.day),
      number_cell(each.shortage?.quantity),
      day_cell(each.real_shortage?.day),
      "{each.in_transit()}",
      "{each.disputed()}",
      "{each.demand.changes.size}",
      each.books.agreement?.shipment.number else "",
    ]),
  }
}
