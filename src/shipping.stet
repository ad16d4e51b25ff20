// The shipping plan that a planner sends to the supplier.

import ./assess { Assessment }
import ./calendar { Day }
import ./loads { loads }
import ./resets { Reset }
import ./schedule { Quantity }

pub type Freight = normal | express

pub data Row {
  ship_on: Day,
  freight: Freight,
  quantity: Quantity,
  supplier_total: Quantity,  // What the supplier's own books will show after this row.
  needed: Day,
  really_needed: Day?,  // The same by the higher count, which may not need this row at all.
  not_promised: Quantity,
}

pub fn plan(assessment: Assessment) -> List<Row> {
  Assessment { part, today, books, demand, supply, .. } = assessment

  // With no demand, nothing is needed, even if returns have taken a total below 0.
  if part.releases.is_empty() { return [] }

  var rows = List<Row>(), asked: Quantity = 0
  var book = SupplierBook { total: books.shipped - part.reset_from_shipped }
  for load in loads(demand.schedule, supply, part, today) {
    ship_on = load.pickup else today
    book.ship(load.quantity, ship_on, part.coming_resets)
    asked += load.quantity
    rows.push(Row {
      ship_on,
      freight: if load.pickup is none { :express } else { :normal },
      quantity: load.quantity,
      supplier_total: book.total,
      needed: load.needed,
      really_needed: load.really_needed,
      not_promised: (asked - supply.still_promised_by(load.needed)).clamp(0, load.quantity),
    })
  }

  rows
}

// The supplier's own running total, as it follows the plan.
type SupplierBook { total: Quantity, resets_passed: Size = 0 }

fn SupplierBook.ship(edit self, quantity: Quantity, day: Day, resets: [Reset]) {
  while resets.get(@resets_passed) is some(reset) and reset.day < day {
    @total = if reset.amount is some(amount) { @total - amount } else { 0 }
    @resets_passed += 1
  }

  @total += quantity
}
