import random
import ./forecast { Shortage, Supply }
import ./helpers { Rows, booked, on, sent, totals }
import ./model/history { Fate, History, Line, Truck }
import ./reconcile { Booking, Shipment, reconcile }

// Gives the lower and the higher count of what has arrived.
fn counts(shipments: [Shipment], receipts: [Booking], today: Day = 20) -> (Quantity, Quantity) {
  supply = Supply(reconcile(shipments, receipts, today), totals([]), today)
  (supply.surely_arrived, supply.maybe_arrived)
}

fn expect_100_of_200_confirmed(shipments: Str, receipts: Str) {
  found = Rows { shipments, receipts, demand: "P,2027-01-04,2027-01-12,200," }.assessment()
  expect found.verdict() == :disputed
  expect found.shortage == Shortage { day: on("2027-01-12"), quantity: 100 }
}

test "a blank receipt from before a lost truck left doesn't make up for it" {
  expect_100_of_200_confirmed(
    "P,A,2026-12-01,100,\nP,B,2026-12-15,200,",
    "P,A,2026-12-04,100\nP,,2026-12-05,200",
  )
}

test "a return that both sides booked doesn't excuse a later double booking" {
  expect_100_of_200_confirmed(
    "P,A,2026-12-01,100,\nP,,2026-12-07,0,\nP,B,2026-12-08,100,\nP,C,2026-12-15,200,",
    "P,A,2026-12-04,100\nP,,2026-12-05,0\nP,B,2026-12-11,100\nP,B,2026-12-11,200",
  )
}

test "a return that both sides booked doesn't excuse an earlier double booking" {
  shipments = [sent("A", 1, 100), sent("B", 2, 100), sent(none, each(6, 7, 8), -100)]
  receipts = [booked("A", 4, 100), booked("A", 4, 100), booked(none, 7, -100)]
  expect counts(shipments, receipts) == (0, 100)
}

test "no receipt makes up for a lost truck, unless it has that truck's number" {
  number: Text? = each("A", "X", none)
  receipts = [booked("A", 4, 100), booked(number, each(5, 9, 12), 100)]
  expect counts([sent("A", 1, 100), sent("B", 9, 100)], receipts) == (100, 200)
}

test "a blank receipt is a recount only of a shipment that had left" {
  shipments = [sent("A", 5, 100)]
  expect counts(shipments, [booked(none, 4, 10), booked("A", 8, 90)]) == (90, 100)
  expect counts(shipments, [booked("A", 5, 90), booked(none, each(5, 9), 10)]) == (100, 100)
}

test "a receipt that may be in transit isn't also a recount" {
  shipments = [sent("A", 1, 100), sent("B", 2, 100), sent("C", 18, 50)]
  receipts = [booked("A", 4, 100), booked("A", 4, 100), booked("B", 5, 50), booked(none, 19, 50)]
  expect counts(shipments, receipts) == (150, 250)
}

test "a receipt that may be in transit doesn't hide a return" {
  receipts = [booked("A", 4, 100), booked("A", 19, 100), booked(none, 20, -30)]
  expect counts([sent("A", 1, 100), sent("B", 18, 100)], receipts) == (70, 100)
}

test "a later surplus doesn't make up for a return that the supplier hasn't booked" {
  receipts = [booked("A", 4, 100), booked(none, 5, -30), booked("B", 6, 130)]
  expect counts([sent("A", 1, 100), sent("B", 3, 100)], receipts) == (170, 200)
}

test "the supplier's correction doesn't confirm a double booking, or a later shipment's overcount" {
  twice = [booked("A", 8, 100), booked("A", 8, 100)]
  expect counts([sent("A", 5, 100), sent(none, 9, 100)], twice) == (100, 200)
  expect counts([sent(none, 4, 10), sent("A", 5, 100)], [booked("A", 8, 110)]) == (100, 110)
}

test "the supplier may correct a shipment that's on the road" {
  change = each(-10, 10)
  expect counts([sent("A", 1, 100), sent(none, 2, change)], [booked("A", 4, 100 + change)])
    == (100 + change, 100 + change)
}

test "a miscount that both sides correct is in dispute the other way" {
  shipments = [sent("A", 1, 100), sent(none, each(5, 7), -10), sent("B", 9, 100)]
  expect counts(shipments, [booked("A", 4, 90), booked(none, 6, 10)]) == (90, 190)
}

test "a blank row that both sides booked doesn't let an overcount make up for a short count" {
  shipments = [sent("A", 1, 100), sent("B", 2, 100), sent(none, each(8, 9, 10), 10)]
  receipts = [booked("A", 4, 110), booked("B", 5, 90), booked(none, 9, 10)]
  expect counts(shipments, receipts) == (200, 210)
}

test "a balance that both sides brought forward is confirmed" {
  expect counts([sent(none, 2, 500)], [booked(none, each(1, 2, 3), 500)]) == (500, 500)
}

test "a lost truck that's written off, or a double booking that's reversed, leaves no dispute" {
  written_off = [sent("A", 1, 100), sent("B", 2, 70), sent(none, 9, -70)]
  expect counts(written_off, [booked("A", 4, 100)]) == (100, 100)

  reversed = [booked("A", 4, 100), booked(none, 5, -30), booked("A", 7, 100), booked(none, 7, -100)]
  expect counts([sent("A", 1, 100), sent(none, 6, -30)], reversed) == (70, 70)
}

test "an earlier write-off, or a return that both sides booked, doesn't spoil a recount" {
  receipts = [booked("B", 8, 90), booked(none, 12, 10)]
  expect counts([sent("A", 1, 70), sent(none, 4, -70), sent("B", 5, 100)], receipts) == (100, 100)

  with_return = [receipts[0], booked(none, 10, -30), receipts[1]]
  expect counts([sent("B", 5, 100), sent(none, each(9, 11), -30)], with_return) == (70, 70)
}

test "a blank row undoes only the surplus that had been booked by its day" {
  receipts = [booked("A", 4, 120), booked(none, 5, -120), booked("A", 8, 100)]
  expect counts([sent("A", 1, 100)], receipts) == (0, 100)
}

test "an earlier correction doesn't clear a later double booking that may be in transit" {
  receipts = [booked("A", 4, 100), booked("A", 5, 100), booked(none, 6, -100), booked("A", 19, 100)]
  expect counts([sent("A", 1, 100), sent("B", 18, 100)], receipts) == (100, 100)
}

// The rest compare the counts with what really happened, and know nothing of the rules above.

fn booking(line: Line) -> Booking {
  booked(line.number.map(number => "S{number}"), line.day, line.pieces)
}

fn shipment(line: Line) -> Shipment { Shipment { booking: booking(line), due: line.due } }

fn settled_through(shipments: [Shipment], receipts: [Booking]) -> Int {
  reconcile(shipments, receipts, history.today).agreement?.shipment.place else 0
}

fn counts_of(past: History, first: [Shipment] = []) -> (Quantity, Quantity) {
  books = past.entries()
  counts(first + books.sent.map(shipment), books.received.map(booking), history.today)
}

test "the lower count is never above what really arrived" (seed: u64) {
  var rng = random.new(seed)
  for _ in 0..100 {
    past = history.busy(edit rng)

    // A large lost truck keeps the totals apart, so that no mistakes are settled by canceling out.
    expect counts_of(past, [sent("lost", -9, 1000)]).0 <= past.really_arrived() + past.misleading()
  }
}

// Trucks of just two sizes, so that their mistakes often cancel out.
fn similar_trucks(edit rng: random.Rng, fates: [Fate]) -> List<Truck> {
  List.filled_by(2 + rng.below(10), _ => Truck {
    left: history.PastDay(rng.below(history.today + 1)),
    pieces: history.Pieces(1 + rng.below(2)),
    delay: history.Delay(rng.below(4)),
    fate: fates[rng.below(fates.size)],
  })
}

test "double bookings never make up for lost trucks, however many good ones follow" (seed: u64) {
  var rng = random.new(seed)
  for _ in 0..100 {
    twice = Fate.booked_twice(history.Delay(rng.below(4)))
    past = History { trucks: similar_trucks(edit rng, [:intact, :intact, :lost, twice]) }
    expect counts_of(past).0 == past.really_arrived()
  }
}

test "a truck in transit counts once, however and whenever it was booked" (seed: u64) {
  var rng = random.new(seed)
  for _ in 0..100 {
    past = History { trucks: similar_trucks(edit rng, [:intact, :intact, :lost]) }
    books = past.entries()
    var sent_lines = books.sent, received = books.received

    // These have come, but are still expected, so they mustn't add to what has arrived. Each is
    // booked with no number, an unknown one, or that of a truck that was delivered.
    for early in 100..101 + rng.below(3) {
      left = rng.below(history.today + 1)
      truck = Line { number: early, day: left, pieces: 1 + rng.below(2), due: history.today }
      numbers: List<Int?> = [none, 99] + books.received.map(line => line.number)
      sent_lines.push(truck)
      received.push(Line {
        number: numbers[rng.below(numbers.size)],
        day: min(left + rng.below(2), history.today),
        pieces: truck.pieces,
      })
    }

    shipments = sent_lines.sorted_by(line => line.day).map(shipment)
    receipts = received.sorted_by(line => line.day).map(booking)
    expect counts(shipments, receipts, history.today).0 == past.really_arrived()
  }
}

test "booking a delivered truck again never settles anything" (seed: u64) {
  var rng = random.new(seed)
  for _ in 0..100 {
    books = history.busy(edit rng).entries()
    shipments = books.sent.map(shipment)
    receipts = books.received.map(booking)
    settled = settled_through(shipments, receipts)
    for truck in books.sent {
      counted = history.total(books.received.filter(line => line.number == truck.number))
      if truck.number is none or counted < truck.pieces { continue }
      for pieces in 1..=4 {
        again = booking(Line { number: truck.number, day: history.today, pieces })
        expect settled_through(shipments, receipts + [again]) <= settled
      }
    }
  }
}

test "with one truck's mistake, the truth lies between the two counts" (truck: Truck) {
  past = History { trucks: [truck] }
  (lower, higher) = counts_of(past)
  expect lower <= past.really_arrived()
  if past.entries().moving().is_empty() { expect past.really_arrived() <= higher }
}

test "a mistake that has been put right leaves no dispute" (truck: Truck, after: history.Delay) {
  // These two are put right by writing the truck's number on its receipt.
  fate = if truck.fate is :misnumbered(_) | :unnumbered { :intact } else { truck.fate }
  past = History { trucks: [Truck { ..truck, left: 0, fate, corrected_after: after }] }
  expect counts_of(past) == (past.really_arrived(), past.really_arrived())
}

test "a surplus that's taken off leaves no dispute, however often that happens" (seed: u64) {
  var rng = random.new(seed)
  for _ in 0..100 {
    sizes = List.filled_by(1 + rng.below(3), _ => 1 + rng.below(4))
    shipments = List.filled_by(sizes.size, at => sent("S{at}", 0, sizes[at]))
    var receipts = shipments.map(each => each.booking), surplus = 0
    for day in 1..=rng.below(12) {
      extra = rng.below(4)
      if rng.below(3) > 0 {
        receipts.push(booked("S{rng.below(sizes.size)}", day, extra))
        surplus += extra
      } else {
        receipts.push(booked(none, day, -min(extra, surplus)))
        surplus -= min(extra, surplus)
      }
    }

    // Only what hasn't been taken off yet is in dispute.
    expect counts(shipments, receipts) == (sizes.sum(), sizes.sum() + surplus)
  }
}
