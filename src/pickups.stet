// Works out what the pickups from today on have room for, and which promises they can't keep.

import ./calendar { Day }
import ./forecast { Supply }
import ./parts { Part }
import ./reconcile { Booking }
import ./schedule { Point, Quantity }
import ./sheets { Pack, PackCount }

// The files don't say how a shipment went, so each is taken to have gone on that day's pickup.
spec fn packs_sent(part: Part, day: Day) -> Int {
  part.shipments.sum(each => if each.booking.number is not none and each.booking.day == day {
    (each.booking.quantity + part.pack - 1) / part.pack
  } else {
    0
  })
}

// How many more packs fit on a pickup that takes `most`.
pub spec fn room(part: Part, most: PackCount, day: Int, today: Day) -> Int {
  if day == today { max(most - packs_sent(part, today), 0) } else { most }
}

pub fn room_today(part: Part, most: PackCount, today: Day) -> Quantity {
  claim result == room(part, most, today, today)

  sent = part.shipments.sum(each => {
    Booking { number, day, quantity } = each.booking
    if number is not none and day == today { packs_for(quantity, part.pack) } else { 0 }
  })

  max(most - sent, 0)
}

fn packs_for(quantity: Quantity, pack: Pack) -> Quantity { (quantity + pack - 1) / pack }

// By `day`, the forecast counts on `promised` unshipped pieces, and only `carried` can come.
pub data UnkeptPromise { day: Day, promised: Quantity, carried: Quantity }

pub fn first_unkept_promise(part: Part, supply: Supply, today: Day) -> UnkeptPromise? {
  taken_today = match part.max_packs {
    some(most) if part.calendar.has_pickup(part.pickup_days, today) =>
      most - room_today(part, most, today)
    else => 0
  }

  for Point { day, .. } in supply.open_promises.points {
    promised = supply.still_promised_by(day)
    if promised == 0 { continue }

    // A promise is dated on a working day, so whatever is here by then is also due by then.
    count = part.calendar.count_pickups(part.pickup_days, today, day - part.transit_days)
    if count == 0 { return UnkeptPromise { day, promised, carried: 0 } }

    // With no limit, one pickup keeps this promise and all the later ones.
    most = try part.max_packs

    // This compares packs, since the pieces that the trucks could hold may not fit in a Quantity.
    packs = i128(count) * most - taken_today
    if packs < packs_for(promised, part.pack) {
      return UnkeptPromise { day, promised, carried: packs * part.pack }
    }
  }

  none
}
