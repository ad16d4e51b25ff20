// Works out what the pickups from today on have room for.

import ./calendar { Day }
import ./parts { Part }
import ./reconcile { Booking }
import ./schedule { Quantity }
import ./sheets { Pack, PackCount }

// The files don't say how a shipment went, so each is taken to have gone on that day's pickup.
spec fn packs_sent(part: Part, day: Day) -> Int {
  part.shipments.sum(each => if each.booking.number is not none and each.booking.day == day {
    (each.booking.quantity + part.pack - 1) / part.pack
  } else {
    0
  })
}

// How many more packs fit on a pickup that takes `most`.
pub spec fn room(part: Part, most: PackCount, day: Int, today: Day) -> Int {
  if day == today { max(most - packs_sent(part, today), 0) } else { most }
}

pub fn room_today(part: Part, most: PackCount, today: Day) -> Quantity {
  claim result == room(part, most, today, today)

  sent = part.shipments.sum(each => {
    Booking { number, day, quantity } = each.booking
    if number is not none and day == today { packs_for(quantity, part.pack) } else { 0 }
  })

  max(most - sent, 0)
}

fn packs_for(quantity: Quantity, pack: Pack) -> Quantity { (quantity + pack - 1) / pack }
