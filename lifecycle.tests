fn night(day: Int) -> Date { Date.of(2027, 1, day) else panic("January has that day") }

test "the third slow night confirms the smallest slowdown" {
  var regression = Regression.detect(night(1), 1000, 500)
  regression.follow_up(night(2), regression.verdict(1200, Policy {}))
  expect regression.stage == :detected

  regression.follow_up(night(3), regression.verdict(1210, Policy {}))
  expect regression.stage == :confirmed and regression.loss == 200
  expect regression.history == [
    Event { night: night(1), change: :detected, remaining: 500 },
    Event { night: night(2), change: :repeated, remaining: 200 },
    Event { night: night(3), change: :confirmed, remaining: 200 },
  ]
}

test "a slowdown that doesn't repeat is dismissed" {
  var regression = Regression.detect(night(1), 1000, 200)
  regression.follow_up(night(2), regression.verdict(each(1050, 1000, 1), Policy {}))
  expect regression.stage == :dismissed and regression.remaining == 0
}
