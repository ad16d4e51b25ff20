// Works out what the pickups from today on have room for, and which promises they can't keep.

import ./calendar { Day }
import ./forecast { Supply }
import ./parts { Part }
import ./reconcile { Booking }
import ./schedule { Point, Quantity }
import ./sheets { Pack, PackCount }

// The files don't say how a shipment went, so each is taken to have gone on that day's pickup.
spec fn packs_sent(part: Part, day: Day) -> Int {
  part.shipments.sum(each => if each.booking.number is not none and each.booking.day == day {
    (each.booking.quantity + part.pack - 1) / part.pack
  } else {
    0
  })
}

// How many more packs fit on a pickup that takes `most`.
pub spec fn room(part: Part, most: PackCount, day: Int, today: Day) -> Int {
  if day == today { max(most - packs_sent(part, today), 0) } else { most }
}

// How many more packs fit on each pickup from today on, for a part that has a limit.
pub data Capacity { today: Day, packs_today: Quantity, packs_later: PackCount }

pub fn Capacity.new(part: Part, most: PackCount, today: Day) -> Capacity {
  claim every day: Day { result.on(day) == room(part, most, day, today) }

  sent = part.shipments.sum(each => {
    Booking { number, day, quantity } = each.booking
    if number is not none and day == today { packs_for(quantity, part.pack) } else { 0 }
  })

  Capacity { today, packs_today: max(most - sent, 0), packs_later: most }
}

pub fn Capacity.on(self, pickup: Day) -> Quantity {
  if pickup == @today { @packs_today } else { @packs_later }
}

// Adds up the part's pickups from today to `last_day`.
fn Capacity.through(self, last_day: Day, part: Part) -> Quantity {
  Part { calendar, pickup_days, .. } = part
  later = i128(calendar.count_pickups(pickup_days, @today + 1, last_day)) * @packs_later
  includes_today = @today <= last_day and calendar.has_pickup(pickup_days, @today)
  if includes_today { @packs_today + later } else { later }
}

// Rounds up to whole packs.
pub fn packs_for(quantity: Quantity, pack: Pack) -> Quantity {
  claim if quantity > 0 { quantity <= result * pack < quantity + pack }

  (quantity + pack - 1) / pack
}

// A shipment is due on a working day, so it has to be here by the last one up to `needed`.
pub fn last_day_to_leave(part: Part, needed: Day) -> Day {
  part.calendar.last_working_day(needed) - part.transit_days
}

// By `day`, the forecast counts on `promised` unshipped pieces, and only `carried` can come.
pub data UnkeptPromise { day: Day, promised: Quantity, carried: Quantity }

pub fn first_unkept_promise(part: Part, supply: Supply, today: Day) -> UnkeptPromise? {
  limit = part.max_packs.map(most => Capacity(part, most, today))
  for Point { day, .. } in supply.open_promises.points {
    promised = supply.still_promised_by(day)
    if promised == 0 { continue }

    leave_by = last_day_to_leave(part, day)
    capacity = limit else {
      // With no limit, one pickup keeps this promise and all the later ones.
      if part.calendar.count_pickups(part.pickup_days, today, leave_by) > 0 { return none }
      return UnkeptPromise { day, promised, carried: 0 }
    }

    // This compares packs, since the pieces that the trucks could hold may not fit in a Quantity.
    packs = capacity.through(leave_by, part)
    if packs < packs_for(promised, part.pack) {
      return UnkeptPromise { day, promised, carried: packs * part.pack }
    }
  }

  none
}
