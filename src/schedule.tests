test "a total holds from its day until the next one" {
  plan = Schedule { points: [Point { day: 3, total: 10 }, Point { day: 6, total: 25 }] }
  expect [2, 3, 5, 6, 99].map(day => plan.total_by(day)) == [0, 10, 10, 25, 25]
}

expect Schedule {}.total_by(0) == 0
