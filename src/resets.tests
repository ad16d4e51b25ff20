fn receipts() -> List<Point> {
  [Point { day: 5, total: 400 }, Point { day: 10, total: 700 }, Point { day: 10, total: 900 }]
}

test "a reset takes effect when its day ends" {
  count = Count([Reset { day: 10 }], receipts())
  expect count.delivered(900, 10) == 900
  expect count.delivered(50, 11) == 950
}

test "a backlog survives the year end" {
  // 1,000 were required and 900 received, so the new year's schedule opens at 100.
  expect Count([Reset { day: 10 }], receipts()).scheduled(100, 11) == 1000
}

test "a schedule that restarts from zero on its own keeps its backlog too" {
  count = Count([Reset { day: 10, schedule_amount: 1000 }], receipts())
  expect count.scheduled(0, 11) == 1000
  expect count.delivered(0, 11) == 900
}

test "a stated amount is used in place of the closing total" {
  expect Count([Reset { day: 10, amount: 1000 }], receipts()).delivered(-100, 11) == 900
}

test "a year with no deliveries takes nothing off" {
  count = Count([Reset { day: 740 }, Reset { day: 10 }, Reset { day: 375 }], receipts())
  expect count.delivered(50, 741) == 950
}

test "a reset before the first delivery takes nothing off" {
  expect Count([Reset { day: 1 }], receipts()).delivered(400, 5) == 400
}
