// Works out how much of what the supplier says has arrived is still in doubt. A row with no
// shipment number doesn't say what it's for, so we go through the differences by date to see what
// it can be.

import ./calendar { Day }
import ./reconcile { Delivery }
import ./schedule { Quantity }

type Pieces = Quantity where it >= 0

// One side's position in the dispute.
type Position {
  extra: Pieces = 0,        // What it has counted, and the other side hasn't.
  confirmable: Pieces = 0,  // The part of `extra` that a correction by the other side can confirm.
  withdrawn: Pieces = 0,    // What it alone took off, and we take as undoing `extra`.
  blocked: Pieces = 0,      // The part of `confirmable` that `withdrawn` may have been for.
  returned: Pieces = 0,     // What it alone took off, with nothing to undo.
  raised: Pieces = 0,       // What its blank rows have added.
  conceded: Pieces = 0,     // The part of `raised` that confirmed the other side's count.
}

fn Position.add(edit self, pieces: Pieces, confirmable: Pieces) {
  @extra += pieces
  @confirmable += confirmable
}

// A correction upward first confirms what the other side had already counted.
fn Position.raise(edit self, edit other: Position, pieces: Pieces, confirmable: Pieces) {
  confirmed = min(confirmable, other.confirmable - other.blocked)
  other.extra -= confirmed
  other.confirmable -= confirmed
  @raised += pieces
  @conceded += confirmed
  @add(pieces - confirmed, confirmable - confirmed)
}

// What both sides take off is a return, even if each also had a mistake of that size to undo.
fn Position.take_off(edit self, edit other: Position, pieces: Pieces) {
  reopened = min(pieces, other.withdrawn)
  other.withdrawn -= reopened
  other.blocked = min(other.blocked, other.withdrawn)
  matched = min(pieces - reopened, other.returned)
  other.returned -= matched

  alone = pieces - reopened - matched
  undone = min(alone, @extra - @withdrawn)
  @withdrawn += undone
  @blocked = min(@blocked + undone, @confirmable)
  @returned += alone - undone
}

// The shipments in transit, taken together.
pub data Transit { quantity: Pieces, first_left: Day? }

// What a line received beyond the supplier's books, since the first shipment in transit left. It
// may be such a shipment, booked under a wrong number or none.
pub fn Transit.suspect(self, line: Delivery) -> Pieces {
  if @first_left is some(left) and line.last_received is some(day) and day >= left {
    min(max(-line.gap(), 0), @quantity)
  } else {
    0
  }
}

// The first two have a shipment number, and the rest don't. One day's entries are taken by `turn`.
table Kind              | turn: Int {
  missing               | 0
  surplus               | 0
  supplier_added        | 1
  supplier_took_off     | 1
  manufacturer_added    | 2
  manufacturer_took_off | 2
}

// A difference, with the day from which it counts.
data Entry { kind: Kind, day: Day, pieces: Pieces, confirmable: Pieces = 0 }
  where confirmable <= pieces

// A shipment with no receipt is never confirmable, and nor is a receipt that was booked again, or
// one that may be goods in transit.
fn Entry.new(line: Delivery, transit: Transit, last_overcount: Day) -> Entry {
  day = line.day
  pieces = line.gap().abs()
  unsuspected = pieces - transit.suspect(line)
  if line.number is not none {
    if line.gap() >= 0 {
      return Entry {
        kind: :missing,
        day,
        pieces,
        confirmable: if line.receipt_count == 0 { 0 } else { pieces },
      }
    }

    confirmable = if line.receipt_count > 1 { 0 } else { unsuspected }
    return Entry { kind: :surplus, day: line.last_received else day, pieces, confirmable }
  }

  if line.due is none {
    if line.gap() >= 0 { return Entry { kind: :manufacturer_took_off, day, pieces } }
    return Entry { kind: :manufacturer_added, day, pieces, confirmable: unsuspected }
  }

  if line.gap() < 0 { return Entry { kind: :supplier_took_off, day, pieces } }

  // The supplier may raise a shipment's count while it's on the road, so this waits for its
  // receipt.
  Entry { kind: :supplier_added, day: max(day, last_overcount), pieces, confirmable: pieces }
}

// Leaves out what's in transit.
fn entries_by_date(differences: [Delivery], transit: Transit, today: Day) -> List<Entry> {
  var entries = List<Entry>(), last_overcount = Int.min_value()
  for line in differences {
    if line.status(today) is :in_transit { continue }
    entry = Entry(line, transit, last_overcount)
    if line.status(today) is :counted_over { last_overcount = max(last_overcount, entry.day) }
    entries.push(entry)
  }

  entries.sort_by(entry => (entry.day, entry.kind.turn))
  entries
}

// Returns what the supplier counts as having arrived, and the manufacturer's books don't bear out.
pub fn in_doubt(differences: [Delivery], transit: Transit, today: Day) -> Pieces {
  left_in_doubt(entries_by_date(differences, transit, today))
}

fn left_in_doubt(entries: [Entry]) -> Pieces {
  var supplier = Position {}, manufacturer = Position {}
  for Entry { kind, pieces, confirmable, .. } in entries {
    match kind {
      :missing => supplier.add(pieces, confirmable)
      :surplus => manufacturer.add(pieces, confirmable)
      :supplier_added => supplier.raise(edit manufacturer, pieces, confirmable)
      :manufacturer_added => manufacturer.raise(edit supplier, pieces, confirmable)
      :supplier_took_off => supplier.take_off(edit manufacturer, pieces)
      :manufacturer_took_off => manufacturer.take_off(edit supplier, pieces)
    }
  }

  // What both sides added may be one delivery, so it can't confirm a miscount of each of them.
  conceded_twice =
    max(supplier.conceded + manufacturer.conceded - max(supplier.raised, manufacturer.raised), 0)
  supplier.extra - supplier.withdrawn + manufacturer.returned + conceded_twice
}
