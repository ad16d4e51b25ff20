import random
import ./export { Export }
import ./helpers { Rows, booked, sent }
import ./model/comparisons { assess_books, expect_books_match }
import ./model/files { write_story }
import ./model/history { Delay, PastDay, Truck, today }
import ./model/stories { crowded_story }
import ./warnings { warnings }

fn canceled(take shipments: List<Shipment>, receipts: [Booking] = []) -> Text {
  take_out(edit shipments, receipts).map(each => each.booking.number else "-").join(" ")
}

test "both rows of each cancellation are taken out, and no others" {
  var shipments: List<Shipment> = [
    sent("A", 1, 100),
    sent("B", 1, 100),
    sent(none, 1, -100),
    sent(none, 1, -100),
    sent("C", 2, 70),
    sent(none, 2, -70),
  ]

  expect take_out(edit shipments, []) == [sent("B", 1, 100), sent("C", 2, 70)]
  expect shipments == [sent("A", 1, 100), sent(none, 1, -100)]
}

test "a later or partial write-off is no cancellation, and a blank row can't be canceled" {
  truck = sent("A", 1, 100)
  expect canceled([truck, sent(none, 2, -100)]) == ""
  expect canceled([truck, sent(none, 1, each(-99, -101, 100))]) == ""
  expect canceled([truck, sent("B", 1, 5), sent(none, 1, -100)]) == ""
  expect canceled([sent(none, 1, 100), sent(none, 1, -100)]) == ""
}

test "only its own receipt, or the manufacturer taking off as much, keeps a truck" {
  shipments = [sent("A", 5, 100), sent(none, 5, -100)].list()
  day = each(1, 9)
  expect canceled(shipments, [each(booked("A", day, 0), booked(none, day, -100))]) == ""
  expect canceled(shipments, [booked("X", 6, 100), booked(none, 6, each(100, -99))]) == "A"
}

test "cancellations are told from returns and late write-offs as the model says" (seed: u64) {
  var rng = random.new(seed)
  for _ in 0..20 {
    var past = history.busy(edit rng)
    for edit truck in past.trucks {
      if rng.below(2) == 0 { continue }
      truck = Truck { ..truck, delay: 0, fate: :lost, corrected_after: Delay(rng.below(4) / 3) }
    }

    expect_books_match(assess_books(past), past)
  }
}

test "a truck that's entered and taken off again changes nothing but a warning" (seed: u64) {
  var rng = random.new(seed)
  for _ in 0..5 {
    var story = crowded_story(edit rng)

    // A receipt with a wrong number could have the new truck's.
    for edit truck in story.history.trucks {
      if truck.fate is :misnumbered(_) { truck.fate = :unnumbered }
    }

    // No other row has this many pieces, so it can't be a return.
    left = PastDay(today - rng.below(8))
    truck = Truck { left, pieces: 9, delay: 0, fate: :lost, corrected_after: 0 }
    story.history.trucks.insert(0, truck)
    rows = write_story(story)
    lines = rows.shipments.lines()
    at = lines.find_where(line => line.starts_with("P,S0,")) else panic("it was entered")

    canceled = [rows.assessment()]
    without = [Rows { ..rows, shipments: (lines[..at] + lines[at + 2..]).join("\n") }.assessment()]
    for choice in Export.all {
      if choice is :summary | :warnings { continue }
      expect export.as_csv(choice, canceled) == export.as_csv(choice, without)
    }

    expect canceled[0].shortage == without[0].shortage
    expect canceled[0].real_shortage == without[0].real_shortage
    expect warnings(canceled[0]).filter(text => not text.ends_with("canceled."))
      == warnings(without[0]).filter(text => not text.ends_with("canceled."))
  }
}
