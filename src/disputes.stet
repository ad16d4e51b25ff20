// Works out how much of what the supplier says has arrived is still in doubt. A row with no
// shipment number doesn't say what it's for, so we go through the differences by date to see what
// it can be.

import ./calendar { Day }
import ./reconcile { Delivery, Receipt }
import ./schedule { Quantity }

type Pieces = Quantity where it >= 0

// One side's position in the dispute.
type Position {
  extra: Pieces = 0,        // What it has counted, and the other side hasn't.
  confirmable: Pieces = 0,  // The part of `extra` that a correction by the other side can confirm.
  withdrawn: Pieces = 0,    // What it alone took off, and we take as undoing `extra`.
  blocked: Pieces = 0,      // The part of `confirmable` that `withdrawn` may have been for.
  returned: Pieces = 0,     // What it alone took off, with nothing to undo.
  raised: Pieces = 0,       // What its blank rows have added.
  conceded: Pieces = 0,     // The part of `raised` that confirmed the other side's count.
}

fn Position.add(edit self, pieces: Pieces, confirmable: Pieces) {
  @extra += pieces
  @confirmable += confirmable
}

// A correction upward first confirms what the other side had already counted.
fn Position.raise(edit self, edit other: Position, pieces: Pieces, confirmable: Pieces) {
  confirmed = min(confirmable, other.confirmable - other.blocked)
  other.extra -= confirmed
  other.confirmable -= confirmed
  @raised += pieces
  @conceded += confirmed
  @add(pieces - confirmed, confirmable - confirmed)
}

// What both sides take off is a return, even if each also had a mistake of that size to undo.
fn Position.take_off(edit self, edit other: Position, pieces: Pieces) {
  reopened = min(pieces, other.withdrawn)
  other.withdrawn -= reopened
  other.blocked = min(other.blocked, other.withdrawn)
  matched = min(pieces - reopened, other.returned)
  other.returned -= matched

  alone = pieces - reopened - matched
  undone = min(alone, @extra - @withdrawn)
  @withdrawn += undone
  @blocked = min(@blocked + undone, @confirmable)
  @returned += alone - undone
}

// The shipments in transit, taken together.
pub data Transit { quantity: Pieces, first_left: Day? }

pub fn Transit.new(differences: [Delivery], today: Day) -> Transit {
  claim result.quantity == reconcile.in_transit(differences, today)

  moving = differences.filter(each => each.status(today) is :in_transit)
  Transit {
    quantity: moving.sum(each => each.shipped),
    first_left: reconcile.first_departure(differences, today),
  }
}

pub fn Transit.held_back(self, differences: [Delivery]) -> Pieces {
  claim result <= @quantity
  claim if every line in differences { line.received() <= line.shipped } { result == 0 }
  claim every line in differences {
    if line.is_suspect(@first_left) { result >= min(line.received() - line.shipped, @quantity) }
  }

  min(differences.sum(line => @suspect(line)), @quantity)
}

// How much of what a line received may be goods in transit.
fn Transit.suspect(self, line: Delivery) -> Pieces {
  if line.is_suspect(@first_left) { min(-line.gap(), @quantity) } else { 0 }
}

// The first two have a shipment number, and the rest don't. One day's entries are taken by `turn`.
table Kind              | turn: Int {
  missing               | 0
  surplus               | 0
  supplier_added        | 1
  supplier_took_off     | 1
  manufacturer_added    | 2
  manufacturer_took_off | 2
}

// A difference, with the day from which it counts.
data Entry { kind: Kind, day: Day, pieces: Pieces, confirmable: Pieces = 0 }
  where confirmable <= pieces

// A shipment with no receipt is never confirmable.
fn missing_entry(line: Delivery) -> Entry {
  pieces = line.gap()
  confirmable = if line.receipts.is_empty() { 0 } else { pieces }
  Entry { kind: :missing, day: line.day, pieces, confirmable }
}

// Each receipt adds to a surplus from its own day, so a blank row between two can undo the first. A
// double booking is never confirmable, and nor is a receipt that may be goods in transit.
fn surplus_entries(line: Delivery, transit: Transit) -> List<Entry> {
  claim every entry in result { entry.kind is :surplus and entry.pieces > 0 }

  var entries = List<Entry>(), counted = line.shipped
  for Receipt { day, total, .. } in line.receipts {
    if total <= counted { continue }
    pieces = total - counted
    confirmable = if line.receipts.size > 1 { 0 } else { pieces - transit.suspect(line) }
    entries.push(Entry { kind: :surplus, day, pieces, confirmable })
    counted = total
  }

  entries
}

fn blank_entry(line: Delivery, transit: Transit, last_overcount: Day) -> Entry {
  (day, gap) = (line.day, line.gap())
  pieces = gap.abs()
  match line.origin {
    :manufacturer if gap >= 0 => Entry { kind: :manufacturer_took_off, day, pieces }
    :manufacturer => Entry {
      kind: :manufacturer_added,
      day,
      pieces,
      confirmable: pieces - transit.suspect(line),
    }
    :supplier(_) if gap < 0 => Entry { kind: :supplier_took_off, day, pieces }

    // The supplier may raise a shipment's count while it's on the road, so this waits for its
    // receipt.
    :supplier(_) => Entry {
      kind: :supplier_added,
      day: max(day, last_overcount),
      pieces,
      confirmable: pieces,
    }
  }
}

spec fn stand_for(entries: [Entry], lines: [Delivery], today: Day) -> Bool {
  pieces_of(entries, :missing) == missing(lines, today)
    and pieces_of(entries, :supplier_added) == supplier_added(lines)
    and pieces_of(entries, :supplier_took_off) == supplier_took_off(lines)
    and pieces_of(entries, :manufacturer_took_off) == manufacturer_took_off(lines)
}

// Leaves out what's in transit.
fn entries_by_date(differences: [Delivery], transit: Transit, today: Day) -> List<Entry> {
  claim stand_for(result, differences, today)
  claim every day: Day { recount_limit(result, day) == recountable(differences, day) }
  claim every i in 1..result.size { result[i - 1].day <= result[i].day }

  var entries = List<Entry>(), last_overcount = Int.min_value()
  for at, line in differences {
    invariant stand_for(entries, differences[..at], today)
    invariant every day: Day {
      recount_limit(entries, day) == recountable(differences[..at], day)
    }

    status = line.status(today)
    if status is :in_transit { continue }
    if status is :counted_over { last_overcount = max(last_overcount, line.receipts[0].day) }

    if line.number is none {
      entries.push(blank_entry(line, transit, last_overcount))
    } else if line.gap() >= 0 {
      entries.push(missing_entry(line))
    } else {
      entries.append(surplus_entries(line, transit))
    }
  }

  entries.sort_by(entry => (entry.day, entry.kind.turn))
  entries
}

// What's missing from shipments that aren't in transit. A surplus in one takes nothing off
// another's.
pub spec fn missing(lines: [Delivery], today: Day) -> Int {
  lines.sum(line => if line.number is not none and line.status(today) != :in_transit {
    max(line.shipped - line.received(), 0)
  } else {
    0
  })
}

// What a side's blank rows add to its total, and what they take off.
pub spec fn supplier_added(lines: [Delivery]) -> Int {
  lines.sum(line => if line.number is none and line.origin is :supplier(_) {
    max(line.shipped - line.received(), 0)
  } else {
    0
  })
}

pub spec fn supplier_took_off(lines: [Delivery]) -> Int {
  lines.sum(line => if line.number is none and line.origin is :supplier(_) {
    max(line.received() - line.shipped, 0)
  } else {
    0
  })
}

pub spec fn manufacturer_took_off(lines: [Delivery]) -> Int {
  lines.sum(line => if line.number is none and line.origin is :manufacturer {
    max(line.shipped - line.received(), 0)
  } else {
    0
  })
}

// A limit on the manufacturer's recounts, for any `day`. Those up to that day can only be of the
// partly received shipments that had left by then, and the rest need a later blank row.
pub spec fn recountable(lines: [Delivery], day: Day) -> Int {
  lines.sum(line => if line.day <= day {
    if line.number is not none and not line.receipts.is_empty() {
      max(line.shipped - line.received(), 0)
    } else {
      0
    }
  } else {
    if line.number is none and line.origin is :manufacturer {
      max(line.received() - line.shipped, 0)
    } else {
      0
    }
  })
}

// Missing goods stay in doubt unless the supplier writes them off, or the manufacturer recounts
// their shipment. No other receipt helps, and nor does a return that both sides booked.
pub spec fn still_missing(lines: [Delivery], today: Day, day: Day) -> Int {
  written_off = max(supplier_took_off(lines) - manufacturer_took_off(lines), 0)
  missing(lines, today) - written_off - recountable(lines, day)
}

pub spec fn only_in_transit(lines: [Delivery], today: Day) -> Bool {
  every line in lines {
    line.status(today) is :in_transit and line.received() == 0 and line.shipped >= 0
  }
}

// Returns what the supplier counts as having arrived, and the manufacturer's books don't bear out.
pub fn in_doubt(differences: [Delivery], transit: Transit, today: Day) -> Pieces {
  claim every day: Day { result >= still_missing(differences, today, day) }

  // Nothing is in doubt but missing goods, and the blank rows that put the supplier ahead.
  claim result
    <= missing(differences, today)
      + supplier_added(differences)
      + max(manufacturer_took_off(differences) - supplier_took_off(differences), 0)
  claim if only_in_transit(differences, today) { result == 0 }

  left_in_doubt(entries_by_date(differences, transit, today))
}

spec fn pieces_of(entries: [Entry], kind: Kind) -> Int {
  entries.sum(entry => if entry.kind == kind { entry.pieces } else { 0 })
}

spec fn recount_limit(entries: [Entry], day: Day) -> Int {
  entries.sum(entry => if entry.day <= day {
    if entry.kind is :missing { entry.confirmable } else { 0 }
  } else {
    if entry.kind is :manufacturer_added { entry.pieces } else { 0 }
  })
}

fn left_in_doubt(entries: [Entry]) -> Pieces {
  proved require every i in 1..entries.size { entries[i - 1].day <= entries[i].day }
  claim every day: Day {
    result
      >= pieces_of(entries, :missing)
        - recount_limit(entries, day)
        - max(
          pieces_of(entries, :supplier_took_off) - pieces_of(entries, :manufacturer_took_off),
          0,
        )
  }

  claim result
    <= pieces_of(entries, :missing)
      + pieces_of(entries, :supplier_added)
      + max(pieces_of(entries, :manufacturer_took_off) - pieces_of(entries, :supplier_took_off), 0)

  var supplier = Position {}, manufacturer = Position {}
  for at, Entry { kind, pieces, confirmable, .. } in entries {
    invariant supplier.extra + supplier.conceded + manufacturer.conceded
      == pieces_of(entries[..at], :missing) + supplier.raised
    invariant supplier.raised == pieces_of(entries[..at], :supplier_added)
    invariant supplier.withdrawn
        + supplier.returned
        - manufacturer.withdrawn
        - manufacturer.returned
      == pieces_of(entries[..at], :supplier_took_off)
        - pieces_of(entries[..at], :manufacturer_took_off)
    invariant supplier.withdrawn + supplier.returned == 0
      or manufacturer.withdrawn + manufacturer.returned == 0
    invariant every day: Day {
      supplier.conceded
          + manufacturer.conceded
          + (if at == 0 or entries[at - 1].day <= day { supplier.confirmable } else { 0 })
        <= supplier.raised + recount_limit(entries[..at], day)
    }

    match kind {
      :missing => supplier.add(pieces, confirmable)
      :surplus => manufacturer.add(pieces, confirmable)
      :supplier_added => supplier.raise(edit manufacturer, pieces, confirmable)
      :manufacturer_added => manufacturer.raise(edit supplier, pieces, confirmable)
      :supplier_took_off => supplier.take_off(edit manufacturer, pieces)
      :manufacturer_took_off => manufacturer.take_off(edit supplier, pieces)
    }
  }

  // What both sides added may be one delivery, so it can't confirm a miscount of each of them.
  conceded_twice =
    max(supplier.conceded + manufacturer.conceded - max(supplier.raised, manufacturer.raised), 0)
  supplier.extra - supplier.withdrawn + manufacturer.returned + conceded_twice
}
