// Makes up a part's deliveries, with the mistakes that people make in booking them, and models what
// the two books then show. The model counts piece by piece, and calls nothing of the program's.

import random

// Days are counted from Monday 2026-12-21, so day 18 is the day of the report, 2027-01-08.
pub const today = 18

pub type PastDay = Int where 0 <= it <= today
pub type AnyDay = Int where 0 <= it < 42
pub type Pieces = Int where 0 <= it <= 9
pub type Delay = Int where 0 <= it <= 6

pub type Side = supplier | manufacturer

pub type Fate =
  | intact
  | miscounted(Pieces, corrects: Side)
  | lost
  | booked_twice(Delay)
  | booked_thrice(after: Delay, Pieces)  // The third receipt follows the second's correction.
  | split(first: Pieces, rest_after: Delay)
  | misnumbered(offset: Offset)  // It's booked as another truck, or as one that doesn't exist.
  | unnumbered

pub type Offset = Int where -2 <= it <= 2

pub data Truck {
  left: PastDay,
  pieces: Pieces,
  delay: Delay,
  fate: Fate,
  due_after: Delay? = none,
  corrected_after: Delay? = none,  // When a miscount, a loss or a double booking is put right.
}

// Goods that went back, or a blank receipt. Each side books it after a delay, or never.
pub data Blank {
  day: PastDay,
  pieces: Pieces,
  is_return: Bool,
  supplier_after: Delay?,
  manufacturer_after: Delay?,
}

pub data History {
  trucks: List<Truck>,
  blanks: List<Blank> = [],
  holidays: List<AnyDay> = [],
  transit_days: Delay = 3,
}

pub fn History.works_on(self, day: Int) -> Bool {
  day % 7 < 5 and not @holidays.any(each => each == day)
}

pub fn History.next_working_day(self, day: Int) -> Int {
  if @works_on(day) { day } else { @next_working_day(day + 1) }
}

// Generated values lean toward the ends of their ranges. These are spread evenly, so that several
// mistakes and corrections often meet.
pub fn busy(edit rng: random.Rng) -> History {
  var made = History { trucks: [] }
  for _ in 0..1 + rng.below(6) {
    count = Pieces(rng.below(6))
    fates: List<Fate> = [
      :intact,
      :miscounted(count, :supplier),
      :miscounted(count, :manufacturer),
      :lost,
      :booked_twice(delay(edit rng)),
      :booked_thrice(delay(edit rng), count),
      :split(count, delay(edit rng)),
      :misnumbered(Offset(rng.below(5) - 2)),
      :unnumbered,
    ]

    made.trucks.push(Truck {
      left: PastDay(rng.below(today + 1)),
      pieces: Pieces(1 + rng.below(4)),
      delay: delay(edit rng),
      fate: fates[rng.below(fates.size)],
      corrected_after: delay_or_never(edit rng),
    })
  }

  for _ in 0..rng.below(4) {
    made.blanks.push(Blank {
      day: PastDay(rng.below(today + 1)),
      pieces: Pieces(1 + rng.below(4)),
      is_return: rng.below(2) == 0,
      supplier_after: delay_or_never(edit rng),
      manufacturer_after: delay_or_never(edit rng),
    })
  }

  made
}

fn delay(edit rng: random.Rng) -> Delay { Delay(rng.below(4)) }

fn delay_or_never(edit rng: random.Rng) -> Delay? {
  if rng.below(3) == 0 { none } else { delay(edit rng) }
}

// What really happened

// The pieces that have come and stayed. Of a miscount, the side that would correct it is wrong.
pub fn History.really_arrived(self) -> Int {
  delivered = @trucks
    .filter(truck => truck.left + truck.delay <= today)
    .sum(truck => match truck.fate {
      :lost => 0
      :miscounted(counted, :supplier) => Int(counted)
      :split(first, later) if truck.left + truck.delay + later > today =>
        Int(min(first, truck.pieces))
      else => Int(truck.pieces)
    })

  delivered + @blanks.sum(blank => match (blank.is_return, blank.sides_booked()) {
    (true, 1 | 2) => -blank.pieces
    (false, 2) => Int(blank.pieces)
    else => 0
  })
}

// The pieces in blank rows that can pass for a correction of something else: those that only one
// side has booked, and the supplier's for a truck that hasn't come.
pub fn History.misleading(self) -> Int {
  early =
    @trucks.filter(truck => truck.left + truck.delay > today and truck.corrected_after is not none)
  @blanks.filter(blank => blank.sides_booked() == 1).sum(blank => Int(blank.pieces))
    + early.sum(truck => if truck.fate is :miscounted(counted, :supplier) {
      max(counted - truck.pieces, 0)
    } else {
      0
    })
}

fn Blank.sides_booked(self) -> Int {
  [@supplier_after, @manufacturer_after].count(
    after => after is some(days) and @day + days <= today
  )
}

// Writing it down

// A line of one side's books, with the quantity that it adds.
pub data Line { number: Int? = none, day: Int, pieces: Int, due: Int = 0, states_due: Bool = false }

pub data Books { sent: List<Line> = [], received: List<Line> = [] }

fn Books.add_truck(edit self, number: Int, truck: Truck, usual_due: Int) {
  Truck { left, pieces, .. } = truck
  due = truck.due_after.map(days => left + days) else usual_due
  @sent.push(Line { number, day: left, pieces, due, states_due: truck.due_after is not none })

  day = left + truck.delay
  receipt = Line { number, day, pieces }
  corrected = day + (truck.corrected_after.map(days => Int(days)) else (today + 1))
  match truck.fate {
    :intact => @received.push(receipt)
    :miscounted(counted, side) => {
      @received.push(Line { ..receipt, pieces: counted })
      match side {
        :supplier => @sent.push(Line { day: corrected - truck.delay, pieces: counted - pieces })
        :manufacturer => @received.push(Line { day: corrected, pieces: pieces - counted })
      }
    }
    :lost => @sent.push(Line { day: corrected, pieces: -pieces })
    :booked_twice(later) => @received.extend([
      receipt,
      Line { ..receipt, day: day + later },
      Line { day: corrected + later, pieces: -pieces },
    ])
    :booked_thrice(later, again) => @received.extend([
      receipt,
      receipt,
      Line { day: corrected, pieces: -pieces },
      Line { number, day: corrected + later, pieces: again },
      Line { day: corrected + later, pieces: -again },
    ])
    :split(first, later) => @received.extend([
      Line { ..receipt, pieces: min(first, pieces) },
      Line { number, day: day + later, pieces: max(pieces - first, 0) },
    ])
    :misnumbered(offset) => @received.push(Line { ..receipt, number: number + offset })
    :unnumbered => @received.push(Line { day, pieces })
  }
}

// All that the two sides have written by today.
pub fn History.entries(self) -> Books {
  var books = Books {}
  for number, truck in @trucks {
    books.add_truck(number, truck, @next_working_day(truck.left + @transit_days))
  }

  for blank in @blanks {
    pieces = if blank.is_return { -blank.pieces } else { blank.pieces }
    if blank.supplier_after is some(days) {
      books.sent.push(Line { day: blank.day + days, pieces })
    }

    if blank.manufacturer_after is some(days) {
      books.received.push(Line { day: blank.day + days, pieces })
    }
  }

  Books { sent: so_far(books.sent), received: so_far(books.received) }
}

fn so_far(lines: [Line]) -> List<Line> {
  lines.filter(line => line.day <= today).sorted_by(line => line.day)
}

// The model

pub fn total(lines: [Line]) -> Int { lines.sum(line => line.pieces) }

fn Books.is_canceled(self, at: Int) -> Bool {
  line = @sent.get(at) else return false
  next = @sent.get(at + 1) else return false
  line.number is not none
    and @receipts_of(line).is_empty()
    and next.number is none
    and next.day == line.day
    and next.pieces == -line.pieces
    and not @received.any(each => each.number is none and each.pieces == next.pieces)
}

pub fn Books.canceled(self) -> List<Line> {
  List.filled_by(@sent.size, at => at).filter(at => @is_canceled(at)).map(at => @sent[at])
}

// The books that count, which leave out both rows of each cancellation.
pub fn History.books(self) -> Books {
  entries = @entries()
  var sent = List<Line>()
  for at, line in entries.sent {
    if not entries.is_canceled(at) and not entries.is_canceled(at - 1) { sent.push(line) }
  }

  Books { ..entries, sent }
}

fn Books.receipts_of(self, line: Line) -> List<Line> {
  @received.filter(each => each.number is not none and each.number == line.number)
}

fn Books.place_of(self, receipt: Line) -> Size? {
  @sent.find_where(each => each.number is not none and each.number == receipt.number)
}

fn Books.reason(self, line: Line) -> Text {
  receipts = @receipts_of(line)
  if line.number is none { return "supplier's correction" }
  if receipts.is_empty() {
    return if line.due < today { "overdue" } else { "in transit" }
  }

  if total(receipts) == line.pieces { return "agreed" }
  if total(receipts) < line.pieces { return "counted short" }
  if receipts.size == 1 { "counted over" } else { "received more than once" }
}

pub fn Books.moving(self) -> List<Line> { @sent.filter(line => @reason(line) == "in transit") }

// The receipts that match no shipment, from before and after the first receipt of any of the
// supplier's lines from `place` on.
fn Books.strays_around(self, place: Int) -> (List<Line>, List<Line>) {
  cut = @received.find_where(each => @place_of(each) is some(at) and at >= place)
    else @received.size
  (
    @received[..cut].filter(each => @place_of(each) is none),
    @received[cut..].filter(each => @place_of(each) is none),
  )
}

// Whether any receipt after the last for this line is for an earlier one that has too many.
fn Books.has_late_surplus(self, place: Int) -> Bool {
  last = @received.find_last_where(each => @place_of(each) == place) else panic("it was received")
  @received[last + 1..].any(
    each => @place_of(each) is some(at)
      and at < place
      and total(@receipts_of(each)) > @sent[at].pieces
  )
}

// The receipts that match no shipment, and come before an agreement on the first `count` lines.
fn Books.strays_settled_by(self, count: Int) -> List<Line> {
  if count == 0 { [] } else { @strays_around(count - 1).0 }
}

// Whether a shipment between two agreements has no receipt, while those that were received more
// than once have more excess than the manufacturer's blank rows took off.
fn Books.hides_a_lost_truck(self, previous: Int, count: Int) -> Bool {
  lines = @sent[previous..count]
  excess = lines
    .filter(line => @reason(line) == "received more than once")
    .sum(line => total(@receipts_of(line)) - line.pieces)
  strays = @strays_settled_by(count)[@strays_settled_by(previous).size..]
  taken_off = -total(strays.filter(line => line.number is none and line.pieces < 0))
  lines.any(line => line.number is not none and @receipts_of(line).is_empty())
    and excess > taken_off
}

// Whether a line that would be settled has more received than shipped, and a receipt from no
// earlier than a shipment in transit left.
fn Books.hides_a_moving_truck(self, count: Int) -> Bool {
  receipts = @sent[..count]
    .filter(line => total(@receipts_of(line)) > line.pieces)
    .flat_map(line => @receipts_of(line))
  strays = @strays_settled_by(count).filter(line => line.pieces > 0)
  @moving().any(truck => (receipts + strays).any(receipt => receipt.day >= truck.day))
}

// How many of the supplier's lines there are, through the last agreed shipment.
pub fn Books.settled(self) -> Int {
  var settled = 0
  for count in 1..=@sent.size {
    lines = @sent[..count]
    counted = lines.sum(line => total(@receipts_of(line))) + total(@strays_settled_by(count))
    if @reason(lines[count - 1]) == "agreed"
        and counted == total(lines)
        and not @has_late_surplus(count - 1)
        and not @hides_a_lost_truck(settled, count)
        and not @hides_a_moving_truck(count)
        and not lines.any(line => @reason(line) == "in transit") {
      settled = count
    }
  }

  settled
}

pub data Difference { number: Int?, day: Int, gap: Int, reason: Text, received_on: Int? }

pub fn Books.differences(self) -> List<Difference> {
  settled = @settled()
  (before, after) = @strays_around(settled - 1)
  strays = if settled == 0 { before + after } else { after }
  theirs = @sent[settled..].map(line => Difference {
    number: line.number,
    day: line.day,
    gap: line.pieces - total(@receipts_of(line)),
    reason: @reason(line),
    received_on: @receipts_of(line).last()?.day,
  })

  theirs.filter(each => each.reason != "agreed") + strays.map(line => Difference {
    number: line.number,
    day: line.day,
    gap: -line.pieces,
    reason: if line.number is none {
      "manufacturer's correction"
    } else {
      "not in supplier's books"
    },
    received_on: line.day,
  })
}

// How many pieces of a surplus could be a truck that's still taken to be on the road.
fn Books.suspect(self, difference: Difference) -> Int {
  moving = @moving()
  could_be = moving.any(truck => difference.received_on is some(day) and truck.day <= day)
  if could_be { (-difference.gap).clamp(0, total(moving)) } else { 0 }
}

// The day on which a shipment's receipts first came to more than `excess` over what was shipped.
fn Books.day_of_excess(self, number: Int?, excess: Int) -> Int {
  line = @sent.first_where(each => each.number == number) else panic("it was shipped")
  for day in 0..=today {
    so_far = @receipts_of(line).filter(each => each.day <= day)
    if total(so_far) > line.pieces + excess { return day }
  }

  panic("it has that much excess")
}

// One piece that only one side's books have. A blank row of the other's can confirm an open one.
type Mark = open | barred | taken_off
data Piece { side: Side, mark: Mark, day: Int, is_blank: Bool }

fn Books.pieces(self) -> List<Piece> {
  var pieces = List<Piece>()
  differences = @differences()
  for at, each in differences {
    last_overcount = differences[..at]
      .filter(earlier => earlier.reason == "counted over")
      .filter_map(earlier => earlier.received_on)
      .max()
    received_on = each.received_on else each.day
    (side, mark, day): (Side, Mark, Int) = match each.reason {
      "in transit" => continue
      "overdue" => (:supplier, :barred, each.day)
      "counted short" => (:supplier, :open, each.day)
      "supplier's correction" if each.gap < 0 => (:supplier, :taken_off, each.day)
      "supplier's correction" => (:supplier, :open, max(each.day, last_overcount else 0))
      "received more than once" => (:manufacturer, :barred, received_on)
      else => (:manufacturer, if each.gap > 0 { :taken_off } else { :open }, received_on)
    }

    suspect = @suspect(each)
    for piece in 0..each.gap.abs() {
      pieces.push(Piece {
        side,
        mark: if piece < suspect { :barred } else { mark },
        day: if each.reason == "received more than once" {
          @day_of_excess(each.number, piece)
        } else {
          day
        },
        is_blank: each.number is none,
      })
    }
  }

  pieces.sorted_by(piece => (piece.day, piece.is_blank))
}

// Returns the lower and the higher count of what has arrived. The lower starts from what both books
// have of each shipment, and goes up for each piece that's confirmed and down for each returned.
pub fn Books.counts(self) -> (Int, Int) {
  settled = @settled()
  var lower = total(@sent[..settled])
    + @sent[settled..]
      .filter(line => line.number is not none)
      .sum(line => min(line.pieces, total(@receipts_of(line))))

  var open = [0, 0], barred = [0, 0], undone = [0, 0], maybe_undone = [0, 0], returned = [0, 0]
  var added = [0, 0], confirmed = 0
  for piece in @pieces() {
    own = Int(piece.side)
    other = 1 - own
    if piece.is_blank and piece.mark != :taken_off { added[own] += 1 }
    match piece.mark {
      :open if piece.is_blank and open[other] > maybe_undone[other] => {
        open[other] -= 1
        confirmed += 1
      }
      :open => open[own] += 1
      :barred => barred[own] += 1
      :taken_off if undone[other] > 0 => {
        undone[other] -= 1
        if maybe_undone[other] > undone[other] { maybe_undone[other] -= 1 }
        lower -= 1
      }
      :taken_off if returned[other] > 0 => returned[other] -= 1
      :taken_off if open[own] + barred[own] > undone[own] => {
        undone[own] += 1
        if maybe_undone[own] < open[own] { maybe_undone[own] += 1 }
      }
      :taken_off => {
        returned[own] += 1
        lower -= 1
      }
    }
  }

  lower += min(confirmed, max(added[0], added[1]))
  on_the_road = total(@moving())
  ours = total(@received) - min(@differences().sum(each => @suspect(each)), on_the_road)
  (min(lower, ours), max(total(@sent) - on_the_road, ours))
}
