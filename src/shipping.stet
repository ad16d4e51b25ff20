// The shipping plan that a planner sends to the supplier.

import ./assess { Assessment }
import ./calendar { Day }
import ./forecast { coming, due_by }
import ./loads {
  Load, are_dated, are_in_time, fit_their_trucks, have_no_slack, leave_no_day_short, loads, pieces,
}
import ./resets { Reset }
import ./schedule { Quantity }

pub type Freight = normal | express

pub data Row {
  ship_on: Day,
  freight: Freight,
  quantity: Quantity,
  supplier_total: Quantity,  // What the supplier's own books will show after this row.
  needed: Day,
  really_needed: Day?,  // The same by the higher count, which may not need this row at all.
  not_promised: Quantity,
}

spec fn as_loads(rows: [Row]) -> [Load] {
  rows.map(row => Load {
    pickup: if row.freight is :normal { row.ship_on } else { none },
    quantity: row.quantity,
    needed: row.needed,
    really_needed: row.really_needed,
  })
}

spec fn is_the_least_that_covers(rows: [Row], assessment: Assessment) -> Bool {
  Assessment { part, today, demand, supply, .. } = assessment
  leave_no_day_short(as_loads(rows), demand.schedule, supply, today)
    and are_in_time(as_loads(rows), part, today)
    and have_no_slack(as_loads(rows), demand.schedule, supply, part, today)
    and are_dated(as_loads(rows), demand.schedule, supply, today)
}

// Expected counts on what's coming, which is the goods in transit and the promises.
spec fn unpromised(row: Row, asked: Int, supply: forecast.Supply) -> Int {
  promised = coming(supply, row.needed) - due_by(supply.in_transit, row.needed)
  min(max(asked - promised, 0), row.quantity)
}

pub fn plan(assessment: Assessment) -> List<Row> {
  claim if assessment.part.releases.is_empty() {
    result.is_empty()
  } else {
    is_the_least_that_covers(result, assessment)
  }

  claim every row in result {
    row.quantity > 0 and row.quantity % assessment.part.pack == 0
  }

  // The rows are just the loads, so a limit that changes no load changes no row's size or dates.
  claim if not assessment.part.releases.is_empty() {
    as_loads(result)
      == loads(assessment.demand.schedule, assessment.supply, assessment.part, assessment.today)
  }

  claim fit_their_trucks(as_loads(result), assessment.part, assessment.today)
  claim every row in result { row.freight is :normal or row.ship_on == assessment.today }
  claim every at, row in result {
    row.not_promised == unpromised(row, pieces(as_loads(result)[..at + 1]), assessment.supply)
  }

  Assessment { part, today, books, demand, supply, .. } = assessment

  // With no demand, nothing is needed, even if returns have taken a total below 0.
  if part.releases.is_empty() { return [] }

  var rows = List<Row>(), asked: Quantity = 0
  var book = SupplierBook { total: books.shipped - part.reset_from_shipped }
  planned = loads(demand.schedule, supply, part, today)
  for at, load in planned {
    invariant as_loads(rows) == planned[..at] and asked == pieces(planned[..at])
    invariant every i, row in rows {
      row.not_promised == unpromised(row, pieces(planned[..i + 1]), supply)
    }

    ship_on = load.pickup else today
    book.ship(load.quantity, ship_on, part.coming_resets)
    asked += load.quantity
    rows.push(Row {
      ship_on,
      freight: if load.pickup is none { :express } else { :normal },
      quantity: load.quantity,
      supplier_total: book.total,
      needed: load.needed,
      really_needed: load.really_needed,
      not_promised: (asked - supply.still_promised_by(load.needed)).clamp(0, load.quantity),
    })
  }

  rows
}

// The supplier's own running total, as it follows the plan.
type SupplierBook { total: Quantity, resets_passed: Size = 0 }

fn SupplierBook.ship(edit self, quantity: Quantity, day: Day, resets: [Reset]) {
  while resets.get(@resets_passed) is some(reset) and reset.day < day {
    @total = if reset.amount is some(amount) { @total - amount } else { 0 }
    @resets_passed += 1
  }

  @total += quantity
}
