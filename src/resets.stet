// Undoes one side's year-end resets, so that its totals count from the agreed date again.

import ./calendar { Day }
import ./schedule { Point, Quantity }

// At the end of `day`, a side took an amount off its running totals for a part.
pub data Reset {
  day: Day,
  amount: Int? = none,           // With none, its deliveries restarted from zero.
  schedule_amount: Int? = none,  // With none, its schedule lost the same as its deliveries.
}

// A reset whose amounts have been worked out.
pub data Deduction { day: Day, from_deliveries: Quantity, from_schedule: Quantity }

// How one side counts one part.
pub data Count { deductions: List<Deduction> = [] }

// `stated` has the side's shipments or receipts, with their totals as it wrote them.
pub fn Count.new(resets: [Reset], stated: [Point]) -> Count {
  var count = Count {}
  for reset in resets.sorted_by(reset => reset.day) {
    amount: Quantity = if reset.amount is some(given) {
      given
    } else {
      count.closing_total(stated, reset.day)
    }

    count.deductions.push(Deduction {
      day: reset.day,
      from_deliveries: amount,
      from_schedule: reset.schedule_amount.map(given => i128(given)) else amount,
    })
  }

  count
}

// Returns the total that the side's deliveries stood at when `day` ended. An earlier reset may have
// come after the last of them.
fn Count.closing_total(self, stated: [Point], day: Day) -> Quantity {
  last = stated.reversed().filter(point => point.day <= day).max_by(point => point.day)
  delivered = if last is some(point) { @delivered(point.total, point.day) } else { 0 }
  delivered - @delivered(0, day)
}

// Converts a total of shipments or receipts that was written down on `day`.
pub fn Count.delivered(self, total: Quantity, day: Day) -> Quantity {
  total + @deductions.sum(reset => if reset.day < day { reset.from_deliveries } else { 0 })
}

// Converts a schedule's total that's in the count that was in use on `day`.
pub fn Count.scheduled(self, total: Quantity, day: Day) -> Quantity {
  total + @deductions.sum(reset => if reset.day < day { reset.from_schedule } else { 0 })
}

// Add a reset, and take its amounts off every total that's written after it. Each total still
// converts to the quantity that it did before.
pub proof fn a_reset_changes_no_quantity(
  before: Count,
  after: Count,
  reset: Deduction,
  total: Quantity,
  restated: Quantity,
  day: Day,
) {
  require after.deductions == before.deductions + [reset]
  claim if restated == total - (if day > reset.day { reset.from_schedule } else { 0 }) {
    after.scheduled(restated, day) == before.scheduled(total, day)
  }

  claim if restated == total - (if day > reset.day { reset.from_deliveries } else { 0 }) {
    after.delivered(restated, day) == before.delivered(total, day)
  }
}
