test "a change has to be more than the threshold" {
  expect not Policy {}.is_significant(50, 1000)
  expect Policy {}.is_significant(50.001, 1000)
  expect not Policy {}.is_significant(-60, 1000)
}

test "the margin is a share of a large loss, and the noise for a small one" {
  expect Policy {}.margin(500, 1000) == 50
  expect Policy {}.margin(60, 1000) == 20
  expect Policy { noise: 0 }.margin(60, 1000) == 6
}

test "the longest times don't overflow" {
  longest = Nanoseconds.units(Int.max_value())
  expect Policy { tolerance: 99.99 }.margin(longest, longest) < longest
}
