const five_a_day = Pace { units: 5, days: 1 }

test "an order is rounded up to whole packs" {
  expect next_order(50, 13, 0, 12, five_a_day) == :now(4, 48)
  expect next_order(50, 14, 0, 12, five_a_day) == :now(3, 36)
  expect next_order(50, 49, 0, 12, five_a_day) == :now(1, 12)
}

test "stock on its way counts as much as stock on the shelf" {
  expect next_order(50, 2, 36, 12, five_a_day) == :now(1, 12)
  expect next_order(50, 0, 60, 12, five_a_day) == next_order(50, 60, 0, 12, five_a_day)
}

test "an order is due on the day that average sales take the stock below the level" {
  expect next_order(50, 50, 0, 12, five_a_day) == :in_days(1)
  expect next_order(50, 59, 0, 12, five_a_day) == :in_days(2)
  expect next_order(50, 60, 0, 12, five_a_day) == :in_days(3)
  expect next_order(1, 3, 0, 12, Pace { units: 1, days: 4 }) == :in_days(9)
}

test "a level of zero never calls for an order" {
  expect next_order(0, each(0, 7), 0, 12, Pace { units: each(0, 1), days: 100 }) == :not_needed
}

test "the most stock with the slowest sales still has an answer" {
  most = 1_000_000_000_000
  expect next_order(1, most, most, 1, Pace { units: 1, days: 36_400 })
    == :in_days((2 * most - 1) * 36_400 + 1)
}
