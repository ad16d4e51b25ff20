// The tables of the report and of the exports.

import unicode
import ./assess { Assessment }
import ./calendar { Day, show_day }
import ./rebase { rebase }
import ./schedule { Quantity }
import ./shipping
import ./warnings { warnings }

pub data Column { title: Text, is_number: Bool = false }

pub data Table { columns: List<Column>, rows: List<List<Text>> }

fn words(title: Str) -> Column { Column { title } }

fn numbers(title: Str) -> Column { Column { title, is_number: true } }

fn day_cell(day: Day?) -> Text { day.map(known => show_day(known)) else "" }

fn number_cell(quantity: Quantity?) -> Text { quantity.map(known => "{known}") else "" }

pub fn Table.aligned(self) -> Text {
  alignments = @columns.map(column => if column.is_number { unicode.Align.right } else { :left })
  unicode.format_table([@columns.map(column => column.title)] + @rows, alignments)
}

pub fn summary(assessments: [Assessment]) -> Table {
  Table {
    columns: [
      words("Part"),
      words("Status"),
      words("First short"),
      numbers("By"),
      words("Really short"),
      numbers("In transit"),
      numbers("Disputed"),
      numbers("Changes"),
      numbers("Warnings"),
      words("Last agreed"),
    ],
    rows: assessments.map(each => [
      each.part.name,
      each.verdict().label,
      day_cell(each.shortage?.day),
      number_cell(each.shortage?.quantity),
      day_cell(each.real_shortage?.day),
      "{each.in_transit()}",
      "{each.disputed()}",
      "{each.demand.changes.size}",
      "{warnings(each).size}",
      each.books.agreement?.shipment.number else "",
    ]),
  }
}

// Takes each side from the total in its own books to one that can be compared with the other's.
pub fn totals(assessment: Assessment) -> Table {
  Assessment { part, books, .. } = assessment
  sides = [
    ("Supplier shipped", books.shipped, part.reset_from_shipped),
    ("Manufacturer received", books.received, part.reset_from_received),
  ]

  Table {
    columns: [
      words("Totals"),
      numbers("Own count"),
      numbers("Resets"),
      numbers("Since {show_day(part.since)}"),
      numbers("Since last agreed"),
    ],
    rows: sides[..].map(((title, total, reset)) => [
      title,
      "{total - reset}",
      "{reset}",
      "{total}",
      "{total - books.agreed_total()}",
    ]),
  }
}

// Whose rows a table has. One for all the parts begins each row with its part's name.
pub type Scope = one(read Assessment) | all([Assessment])

fn Scope.table(
  self,
  take columns: List<Column>,
  rows_of: fn(Assessment) -> List<List<Text>>,
) -> Table {
  match self {
    :one(assessment) => Table { columns, rows: rows_of(assessment) }
    :all(assessments) => {
      var rows = List<List<Text>>()
      for assessment in assessments {
        for row in rows_of(assessment) { rows.push([assessment.part.name] + row) }
      }

      Table { columns: [words("Part")] + columns, rows }
    }
  }
}

pub fn differences(scope: Scope) -> Table {
  columns: List<Column> = [
    words("Shipment"),
    words("Date"),
    numbers("Shipped"),
    numbers("Received"),
    numbers("Gap"),
    words("Reason"),
    words("Due"),
  ]

  scope.table(columns, assessment => assessment.books.differences.map(each => {
    status = each.status(assessment.today)
    [
      each.number else "",
      show_day(each.day),
      "{each.shipped}",
      "{each.received()}",
      "{each.gap()}",
      status.label,
      if status is :in_transit | :overdue { day_cell(each.due()) } else { "" },
    ]
  }))
}

pub fn changes(scope: Scope) -> Table {
  columns: List<Column> = [
    words("Issued"),
    words("Date"),
    numbers("Change"),
    numbers("Total was"),
    numbers("Total is"),
  ]

  scope.table(columns, assessment => {
    base = assessment.books.agreed_total()
    assessment.demand.changes.map(change => [
      show_day(change.issued),
      show_day(change.day),
      if change.quantity > 0 { "+{change.quantity}" } else { "{change.quantity}" },
      "{change.total_before - base}",
      "{change.total_after - base}",
    ])
  })
}

pub fn schedules(scope: Scope) -> Table {
  columns: List<Column> = [
    words("Date"),
    numbers("Required"),
    numbers("Promised"),
    numbers("Expected"),
    numbers("Balance"),
  ]

  scope.table(columns, assessment => rebase(assessment).map(line => [
    show_day(line.day),
    number_cell(line.required),
    number_cell(line.promised),
    "{line.expected}",
    number_cell(line.required.map(required => line.expected - required)),
  ]))
}

pub fn warning_list(scope: Scope) -> Table {
  scope.table([words("Warning")], assessment => warnings(assessment).map(text => [text]))
}

pub fn plan(scope: Scope) -> Table {
  columns: List<Column> = [
    words("Ship on"),
    words("Freight"),
    numbers("Quantity"),
    numbers("Supplier total"),
    words("Needed"),
    words("Really needed"),
    numbers("Not promised"),
  ]

  scope.table(columns, assessment => shipping.plan(assessment).map(row => [
    show_day(row.ship_on),
    row.freight.name,
    "{row.quantity}",
    "{row.supplier_total}",
    show_day(row.needed),
    day_cell(row.really_needed),
    "{row.not_promised}",
  ]))
}
