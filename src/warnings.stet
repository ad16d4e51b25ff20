// What the forecast took for granted, or left out, that a planner should check.

import ./assess { Assessment }
import ./calendar { Day, show_day }
import ./pickups { first_unkept_promise }

pub fn warnings(assessment: Assessment) -> List<Text> {
  var found = List<Text>()
  if missing_reset(assessment) is some(text) { found.push(text) }
  if missed_promise(assessment) is some(text) { found.push(text) }
  if (tight_promise(assessment) else unkept_promise(assessment)) is some(text) { found.push(text) }
  if promises_end(assessment) is some(text) { found.push(text) }

  Assessment { part, supply, today, .. } = assessment
  if supply.held_back > 0 {
    found.push(
      "Receipts of {supply.held_back} may be goods in transit that were booked wrongly, so they count only once, when those are due."
    )
  }

  if part.later_rows > 0 {
    found.push("Left out {part.later_rows.with_noun("row", "rows")} from after {show_day(today)}.")
  }

  found + overdue_shipments(assessment) + early_receipts(assessment) + cancellations(assessment)
}

// After a reset that nobody listed, a new schedule looks as if it had all been delivered already.
fn missing_reset(assessment: Assessment) -> Text? {
  last = try assessment.demand.schedule.points.last()
  excess = assessment.books.received - last.total
  if excess <= 0 { return none }
  "The manufacturer has received {excess} more than its whole schedule asks for. Is a reset missing?"
}

fn missed_promise(assessment: Assessment) -> Text? {
  last = try assessment.part.promises.points.last_where(point => point.day < assessment.today)
  missing = last.total - assessment.books.shipped
  if missing <= 0 { return none }
  "The supplier hasn't shipped {missing} that it promised by {show_day(last.day)}. Only a later promise can bring them."
}

fn tight_promise(assessment: Assessment) -> Text? {
  Assessment { part, supply, today, .. } = assessment
  last = try supply.open_promises.points.last_where(point => point.day < today + part.transit_days)
  missing = supply.still_promised_by(last.day)
  if missing == 0 { return none }
  "The forecast counts on {missing} promised by {show_day(last.day)}, which haven't been shipped and take {Int(part.transit_days).with_noun("day", "days")} to arrive."
}

fn unkept_promise(assessment: Assessment) -> Text? {
  first = try first_unkept_promise(assessment.part, assessment.supply, assessment.today)
  "The forecast counts on {first.promised} promised by {show_day(first.day)}, but pickups can bring only {first.carried} by then."
}

fn promises_end(assessment: Assessment) -> Text? {
  shortage = try assessment.shortage
  last = assessment.part.promises.points.last() else return "The supplier has issued no promises."
  if shortage.day <= last.day { return none }
  "The supplier's promises end on {show_day(last.day)}, before the shortage."
}

fn overdue_shipments(assessment: Assessment) -> List<Text> {
  var found = List<Text>()
  for line in assessment.books.differences {
    if line.status(assessment.today) is not :overdue { continue }
    number = line.number else panic("an overdue shipment has a number")
    due = line.due() else panic("an overdue shipment has a due date")
    found.push(
      "Shipment {number} was due on {show_day(due)} and has no receipt. It may be late or lost."
    )
  }

  found
}

// Such a receipt may be for other goods, while its shipment is still on the road.
fn early_receipts(assessment: Assessment) -> List<Text> {
  Assessment { part, today, .. } = assessment
  var left_on = Map<Text, Day>(), early = Set<Text>()
  for shipment in part.shipments {
    if shipment.due >= today and shipment.booking.number is some(number) {
      left_on[number] = shipment.booking.day
    }
  }

  for receipt in part.receipts {
    if receipt.number is some(number) and left_on.get(number) is some(left) and receipt.day < left {
      early.add(number)
    }
  }

  left_on.retain((number, _) => early.has(number))
  left_on.map(
    (number, left) => "Shipment {number} has a receipt from before it left on {show_day(left)}."
  )
}

// The blank row may have been a return, and then the shipment is still on the road.
fn cancellations(assessment: Assessment) -> List<Text> {
  assessment.part.canceled.filter(shipment => shipment.due >= assessment.today).map(shipment => {
    number = shipment.booking.number else panic("a canceled shipment has a number")
    "Shipment {number} is taken as canceled."
  })
}
