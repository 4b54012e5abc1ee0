import ./helpers { amount, tea, weekly }
import ./schedule { every_day, no_days }

const five_a_day = Pace { units: 5, days: 1 }

fn stocked(on_hand: Stock, on_order: Stock) -> Item {
  Item { ..tea, lead_days: 2, pack_size: 12, on_hand, on_order }
}

fn Item.on_mondays(self) -> Item { Item { ..self, order_days: weekly([:mon]) } }

test "an order is rounded up to whole packs" {
  expect next_order(50, stocked(13, 0), five_a_day, :thu, no_days) == :now(amount(4, 48))
  expect next_order(50, stocked(14, 0), five_a_day, :thu, no_days) == :now(amount(3, 36))
  expect next_order(50, stocked(49, 0), five_a_day, :thu, no_days) == :now(amount(1, 12))
}

test "stock on its way counts as much as stock on the shelf" {
  expect next_order(50, stocked(2, 36), five_a_day, :thu, no_days) == :now(amount(1, 12))
  expect next_order(50, stocked(0, 60), five_a_day, :thu, no_days)
    == next_order(50, stocked(60, 0), five_a_day, :thu, no_days)
}

test "an order is due on the day that average sales take the stock below the level" {
  expect next_order(50, stocked(50, 0), five_a_day, :thu, no_days) == :in_days(1)
  expect next_order(50, stocked(59, 0), five_a_day, :thu, no_days) == :in_days(2)
  expect next_order(50, stocked(60, 0), five_a_day, :thu, no_days) == :in_days(3)
  expect next_order(1, stocked(3, 0), Pace { units: 1, days: 4 }, :thu, no_days) == :in_days(9)
}

test "a level of zero never calls for an order" {
  expect next_order(0, stocked(each(0, 7), 0), Pace { units: each(0, 1), days: 100 }, :thu, no_days)
    == :not_needed
  expect next_order(0, stocked(0, 0).on_mondays(), five_a_day, each(Weekday.all), no_days)
    == :not_needed
}

test "the most stock with the slowest sales still has an answer" {
  most = 1_000_000_000_000
  item = Item { ..stocked(most, most), pack_size: 1 }
  pace = Pace { units: 1, days: 36_400 }
  expect next_order(1, item, pace, :thu, no_days) == :in_days((2 * most - 1) * 36_400 + 1)
  expect next_order(1, item.on_mondays(), pace, :thu, no_days)
    == :in_days((2 * most - 1) * 36_400 + 4)
}

test "an item below its level is only bought on an order evening" {
  item = stocked(49, 0).on_mondays()
  expect next_order(50, item, five_a_day, :mon, no_days) == :now(amount(1, 12))
  expect next_order(50, item, five_a_day, each(:tue, :thu, :sun), no_days)
    == :due(:mon, false, none)
}

test "an item that's due gets its amount if the shop is closed through that evening" {
  item = stocked(20, 10).on_mondays()
  expect next_order(50, item, five_a_day, :sat, weekly([:sun, :mon]))
    == :due(:mon, false, amount(2, 24))
  expect next_order(50, item, five_a_day, :tue, every_day) == :due(:mon, true, amount(2, 24))
  expect next_order(50, item, five_a_day, :fri, weekly([:sun, :mon])) == :due(:mon, false, none)
  expect next_order(50, item, five_a_day, :sat, weekly([:sat, each(:sun, :mon)]))
    == :due(:mon, false, none)
}

test "a later order waits for an order evening, which is never tonight" {
  expect next_order(50, stocked(each(50, 69), 0).on_mondays(), five_a_day, :thu, no_days)
    == :in_days(4)
  expect next_order(50, stocked(70, 0).on_mondays(), five_a_day, :thu, no_days) == :in_days(11)
  expect next_order(50, stocked(50, 0).on_mondays(), five_a_day, :mon, no_days) == :in_days(7)
}

// It's 4 days to Monday. As floats, 50 days at 1.1 would come to a little over 55.
test "an item that's due may run out if its stock is less than the exact average until delivery" {
  expect next_order(50, stocked(20, 10).on_mondays(), five_a_day, :thu, no_days)
    == :due(:mon, false, none)
  expect next_order(50, stocked(19, 10).on_mondays(), five_a_day, :thu, no_days)
    == :due(:mon, true, none)

  slow = Item { ..stocked(55, 0).on_mondays(), lead_days: 46 }
  expect next_order(99, slow, Pace { units: 66, days: 60 }, :thu, no_days)
    == :due(:mon, false, none)
}
