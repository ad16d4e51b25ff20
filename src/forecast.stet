// Works out what the manufacturer will have by each day, and when that first falls short.

import ./calendar { Day }
import ./disputes { Transit, in_doubt, only_in_transit }
import ./reconcile { Delivery, Reconciliation }
import ./schedule { Quantity, Schedule }

pub data Arrival { day: Day, quantity: Quantity } where quantity >= 0

pub data Supply {
  // What has arrived. Where the books disagree, these are the lower count and the higher one.
  surely_arrived: Quantity,
  maybe_arrived: Quantity,
  held_back: Quantity,  // Receipts that neither count includes, as they may be goods in transit.
  in_transit: List<Arrival>,
  shipped: Quantity,
  open_promises: Schedule,  // Those whose day hasn't passed.
}

// What's promised by `day` beyond what has been shipped. It takes a promise that hasn't been
// missed.
pub spec fn promised(promises: Schedule, shipped: Int, today: Day, day: Day) -> Int {
  if any point in promises.points { today <= point.day <= day } {
    max(promises.total_by(day) - shipped, 0)
  } else {
    0
  }
}

// `promises` is dated by the day on which each is assumed to arrive.
pub fn Supply.new(books: Reconciliation, promises: Schedule, today: Day) -> Supply {
  // Each shipment in transit is counted, and none of it is also counted as having arrived.
  claim result.in_transit.sum(each => each.quantity)
    == reconcile.in_transit(books.differences, today)
  claim result.surely_arrived + result.in_transit.sum(each => each.quantity) <= books.shipped

  // What's coming is each shipment in transit when it's due, and the rest of each open promise.
  claim every day: Day {
    coming(result, day)
      == reconcile.in_transit_by(books.differences, today, day)
        + promised(promises, books.shipped, today, day)
  }

  // The open promises keep their totals, so they can be measured from the higher count too.
  claim every day: Day {
    result.open_promises.has_begun(day)
      == any point in promises.points { today <= point.day <= day }
  }

  claim every day: Day {
    if result.open_promises.has_begun(day) {
      result.open_promises.total_by(day) == promises.total_by(day)
    }
  }

  // We never count on more than the supplier has shipped, or has promised by that day. If a
  // shipment were counted both in transit and as a promise, we would.
  claim every day: Day {
    result.surely_arrived + coming(result, day) <= max(books.shipped, promises.total_by(day))
  }

  // No receipt makes up for goods that are missing from another shipment.
  claim every day: Day {
    result.surely_arrived + disputes.still_missing(books.differences, today, day)
      <= books.shipped - reconcile.in_transit(books.differences, today)
  }

  // A surplus that could be a truck in transit isn't in the lower count as well.
  claim every line in books.differences {
    every truck in books.differences {
      if reconcile.could_be(line, truck, today) {
        result.surely_arrived
            + min(line.received() - line.shipped, reconcile.in_transit(books.differences, today))
          <= books.received
      }
    }
  }

  // Goods in transit alone put nothing in doubt.
  claim if only_in_transit(books.differences, today) {
    result.held_back == 0
      and result.surely_arrived
        == min(books.received, books.shipped - reconcile.in_transit(books.differences, today))
  }

  claim result.surely_arrived <= books.received
  claim 0 <= result.held_back <= reconcile.in_transit(books.differences, today)
  claim result.maybe_arrived == max(
    books.received - result.held_back,
    books.shipped - reconcile.in_transit(books.differences, today),
  )
  claim result.shipped == books.shipped
  claim result.surely_arrived <= result.maybe_arrived
  claim every point in result.open_promises.points {
    promises.points.has(point) and point.day >= today
  }

  transit = Transit(books.differences, today)
  held_back = transit.held_back(books.differences)
  by_manufacturer = books.received - held_back
  by_supplier = books.shipped - transit.quantity
  confirmed = by_supplier - in_doubt(books.differences, transit, today)
  supply = Supply {
    surely_arrived: min(by_manufacturer, confirmed),
    maybe_arrived: max(by_manufacturer, by_supplier),
    held_back,
    in_transit: arrivals(books.differences, today),
    shipped: books.shipped,
    // A promise that was missed only comes with the next one, whose running total includes it.
    open_promises: Schedule { points: promises.points.filter(point => point.day >= today) },
  }

  proof open_promises_keep_their_totals(promises, supply.open_promises, today)
  supply
}

fn arrivals(differences: [Delivery], today: Day) -> List<Arrival> {
  claim result.sum(each => each.quantity) == reconcile.in_transit(differences, today)
  claim every day: Day {
    due_by(result, day) == reconcile.in_transit_by(differences, today, day)
  }

  var found = List<Arrival>()
  for line in differences {
    if line.status(today) is not :in_transit { continue }
    due = line.due() else panic("a shipment in transit has a due date")
    found.push(Arrival { day: due, quantity: line.shipped })
  }

  found
}

pub spec fn due_by(in_transit: [Arrival], day: Day) -> Int {
  in_transit.sum(arrival => if arrival.day <= day { arrival.quantity } else { 0 })
}

proof fn open_promises_keep_their_totals(promises: Schedule, open: Schedule, today: Day) {
  require open.points == promises.points.filter(point => point.day >= today)
  claim every day: Day {
    open.has_begun(day) == any point in promises.points { today <= point.day <= day }
  }

  claim every day: Day {
    if open.has_begun(day) { open.total_by(day) == promises.total_by(day) }
  }
}

// If the higher count is right, all of it was shipped, so a promise has that much less to bring.
pub fn Supply.by_higher_count(self) -> Supply {
  claim every day: Day {
    @maybe_arrived + coming(result, day) <= max(result.shipped, @open_promises.total_by(day))
  }

  Supply { ..self, shipped: @maybe_arrived + @in_transit.sum(each => each.quantity) }
}

pub fn Supply.in_transit_by(self, day: Day) -> Quantity {
  @in_transit.sum(arrival => if arrival.day <= day { arrival.quantity } else { 0 })
}

// A promise is a running total, so it includes all that has been shipped, arrived or not.
pub fn Supply.still_promised_by(self, day: Day) -> Quantity {
  // Returns can take the supplier's total below 0, and that's no promise to bring it back.
  if not @open_promises.has_begun(day) { return 0 }
  max(@open_promises.total_by(day) - @shipped, 0)
}

// Returns what will arrive from today to the end of `day`.
pub fn Supply.coming_by(self, day: Day) -> Quantity {
  claim result == coming(self, day)

  @in_transit_by(day) + @still_promised_by(day)
}

pub spec fn coming(supply: Supply, day: Day) -> Int {
  due_by(supply.in_transit, day)
    + if supply.open_promises.has_begun(day) {
      max(supply.open_promises.total_by(day) - supply.shipped, 0)
    } else {
      0
    }
}

pub data Shortage { day: Day, quantity: Quantity }

// Returns the first day, from today on, by whose end more is required than will have arrived.
pub fn first_shortage(
  demand: Schedule,
  arrived: Quantity,
  supply: Supply,
  today: Day,
) -> Shortage? {
  claim if result is some(first) {
    first.day >= today
      and first.quantity > 0
      and first.quantity == demand.total_by(first.day) - arrived - coming(supply, first.day)
  }

  // No earlier day is short, and with no result, no day ever is.
  claim every day: Day {
    if day >= today and (result is none or result is some(first) and day < first.day) {
      demand.total_by(day) <= arrived + coming(supply, day)
    }
  }

  missing_today = demand.total_by(today) - arrived - supply.coming_by(today)
  if missing_today > 0 { return Shortage { day: today, quantity: missing_today } }

  // Supply never falls, so a shortage can only begin on a day when demand rises.
  prove every earlier: Day {
    every later: Day {
      if earlier <= later { coming(supply, earlier) <= coming(supply, later) }
    }
  }

  for point in demand.points {
    if point.day <= today { continue }
    missing = demand.total_by(point.day) - arrived - supply.coming_by(point.day)
    if missing > 0 { return Shortage { day: point.day, quantity: missing } }
  }

  none
}
