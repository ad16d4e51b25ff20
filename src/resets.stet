// Undoes one side's year-end resets, so that its totals count from the agreed date again.

import ./calendar { Day }
import ./schedule { Point, Quantity }

// At the end of `day`, a side took an amount off its running totals for a part.
pub data Reset {
  day: Day,
  amount: Int? = none,           // With none, its deliveries restarted from zero.
  schedule_amount: Int? = none,  // With none, its schedule lost the same as its deliveries.
}

// A reset whose amounts have been worked out.
pub data Deduction { day: Day, from_deliveries: Quantity, from_schedule: Quantity }

// How one side counts one part.
pub data Count { deductions: List<Deduction> = [] }

// What the resets had taken off by the time that `day` began.
pub spec fn off_deliveries(deductions: [Deduction], day: Int) -> Int {
  deductions.sum(reset => if reset.day < day { reset.from_deliveries } else { 0 })
}

pub spec fn off_schedule(deductions: [Deduction], day: Int) -> Int {
  deductions.sum(reset => if reset.day < day { reset.from_schedule } else { 0 })
}

// How much had been delivered since the agreed date when `day` ended.
spec fn delivered_by(deductions: [Deduction], stated: [Point], day: Day) -> Int {
  at = stated.find_last_where(point => point.day <= day) else return 0
  stated[at].total + off_deliveries(deductions, stated[at].day)
}

// With no amount, a total of 0 on the next day means just what the last total before the reset did.
// With no amount for the schedule, the gap between it and the deliveries carries over.
spec fn is_undone(reset: Reset, deductions: [Deduction], stated: [Point]) -> Bool {
  next_day = off_deliveries(deductions, reset.day + 1)
  from_deliveries = next_day - off_deliveries(deductions, reset.day)
  from_schedule = off_schedule(deductions, reset.day + 1) - off_schedule(deductions, reset.day)
  deliveries_match = if reset.amount is some(given) {
    from_deliveries == given
  } else {
    next_day == delivered_by(deductions, stated, reset.day)
  }

  deliveries_match
    and if reset.schedule_amount is some(given) {
      from_schedule == given
    } else {
      from_schedule == from_deliveries
    }
}

spec fn one_a_day(resets: [Reset]) -> Bool {
  every i in 0..resets.size {
    every j in 0..i { resets[j].day != resets[i].day }
  }
}

// `stated` has the side's shipments or receipts, with their totals as it wrote them.
pub fn Count.new(resets: [Reset], stated: [Point]) -> Count {
  require every i in 1..stated.size { stated[i - 1].day <= stated[i].day }
  claim if one_a_day(resets) {
    every reset in resets { is_undone(reset, result.deductions, stated) }
  }

  // Nothing is taken off on any other day.
  claim every deduction in result.deductions {
    any reset in resets { reset.day == deduction.day }
  }

  var count = Count {}
  in_order = resets.sorted_by(reset => reset.day)
  prove if one_a_day(resets) { one_a_day(in_order) }
  for at, reset in in_order {
    invariant count.deductions.size == at
    invariant every i in 0..at { count.deductions[i].day == in_order[i].day }
    invariant if one_a_day(resets) {
      every i in 0..at { is_undone(in_order[i], count.deductions, stated) }
    }

    amount: Quantity = if reset.amount is some(given) {
      given
    } else {
      count.closing_total(stated, reset.day)
    }

    deduction = Deduction {
      day: reset.day,
      from_deliveries: amount,
      from_schedule: reset.schedule_amount.map(given => i128(given)) else amount,
    }

    prove if one_a_day(resets) { is_undone(reset, count.deductions + [deduction], stated) } by {
      prove every earlier in count.deductions { earlier.day < reset.day }
      prove off_deliveries(count.deductions, reset.day + 1)
        == off_deliveries(count.deductions, reset.day)
      prove off_schedule(count.deductions, reset.day + 1)
        == off_schedule(count.deductions, reset.day)
    }

    count.deductions.push(deduction)
  }

  count
}

// Returns the total that the side's deliveries stood at when `day` ended. An earlier reset may have
// come after the last of them.
fn Count.closing_total(self, stated: [Point], day: Day) -> Quantity {
  claim result == delivered_by(@deductions, stated, day) - off_deliveries(@deductions, day)

  last = stated.last_where(point => point.day <= day)
  delivered = if last is some(point) { @delivered(point.total, point.day) } else { 0 }
  delivered - @delivered(0, day)
}

// Converts a total of shipments or receipts that was written down on `day`.
pub fn Count.delivered(self, total: Quantity, day: Day) -> Quantity {
  claim result == total + off_deliveries(@deductions, day)

  total + @deductions.sum(reset => if reset.day < day { reset.from_deliveries } else { 0 })
}

// Converts a schedule's total that's in the count that was in use on `day`.
pub fn Count.scheduled(self, total: Quantity, day: Day) -> Quantity {
  claim result == total + off_schedule(@deductions, day)

  total + @deductions.sum(reset => if reset.day < day { reset.from_schedule } else { 0 })
}

// Add a reset, and take its amounts off every total that's written after it. Each total still
// converts to the quantity that it did before.
pub proof fn a_reset_changes_no_quantity(
  before: Count,
  after: Count,
  reset: Deduction,
  total: Quantity,
  restated: Quantity,
  day: Day,
) {
  require after.deductions == before.deductions + [reset]
  claim if restated == total - (if day > reset.day { reset.from_schedule } else { 0 }) {
    after.scheduled(restated, day) == before.scheduled(total, day)
  }

  claim if restated == total - (if day > reset.day { reset.from_deliveries } else { 0 }) {
    after.delivered(restated, day) == before.delivered(total, day)
  }
}
