import ./quantities { DailyUnits }
import ./helpers { Few, ShortLead, date_of, days_of, no_replay, weekly }
import ./schedule { Weekday, every_day }

type SmallPack = Int where 1 <= it <= 5

test "a burst empties the shelf until the delivery comes" {
  expect replay(days_of([2, 9, 1, 3, 4]), 8, 2, 6, every_day) == Replay {
    sold: 15,
    shortages: [Shortage { date: date_of(1), units: 3 }, Shortage { date: date_of(2), units: 1 }],
    orders: [6, 6, 0, 0, 6],
  }
}

test "with no lead time, an order is on the shelf the next morning" {
  expect replay(days_of([5, 5, 5]), 5, 0, 1, every_day)
    == Replay { sold: 15, shortages: [], orders: [5, 5, 5] }
}

test "stock on its way isn't ordered again" {
  expect replay(days_of([4, 0, 0, 0, 0]), 4, 3, 1, every_day).orders == [4, 0, 0, 0, 0]
}

test "it orders only on order evenings, and a delivery may come on any day" {
  expect replay(days_of([2, 2, 2, 2, 2, 2, 2, 2, 2]), 7, 2, 1, weekly([:mon, :fri])) == Replay {
    sold: 13,
    shortages: [
      Shortage { date: date_of(3), units: 1 },
      Shortage { date: date_of(6), units: 2 },
      Shortage { date: date_of(7), units: 2 },
    ],
    orders: [0, 4, 0, 0, 0, 7, 0, 0, 2],
  }
}

test "no days give an empty replay" { expect replay([], 4, 3, 1, every_day) == no_replay }

test "a level that covers the busiest run of days until a delivery is never short" (
  wanted: List<Few>,
  lead_days: ShortLead,
  pack_size: PackSize,
  drawn: OrderDays?,
) {
  order_days = drawn else every_day
  runs = List.filled_by(
    wanted.size,
    at => wanted[at..].first_items(lead_days + order_days.wait()).sum(units => Int(units)),
  )
  days = days_of(wanted.map(units => DailyUnits(units)))
  expect replay(days, runs.max() else 0, lead_days, pack_size, order_days).shortages.is_empty()
}

// The model moves one unit and one pack at a time, and keeps the day on which each pack is due.
test "matches a plain model" (
  wanted: List<Few>,
  level: Few,
  lead_days: ShortLead,
  pack_size: SmallPack,
  drawn: OrderDays?,
) {
  order_days = drawn else every_day
  var shelf: Int = level, due = List<Int>()
  var expected = no_replay
  for today, customers in wanted {
    shelf += due.count(day => day == today) * pack_size
    due.retain(day => day != today)

    var turned_away = 0
    for _ in 0..customers {
      if shelf == 0 {
        turned_away += 1
      } else {
        shelf -= 1
        expected.sold += 1
      }
    }

    if turned_away > 0 {
      expected.shortages.push(Shortage { date: date_of(today), units: turned_away })
    }

    var packs = 0
    can_order = order_days.weekdays.has(Weekday.all[(today + 6) % 7])
    while can_order and shelf + due.size * pack_size < level {
      due.push(today + lead_days + 1)
      packs += 1
    }

    expected.orders.push(packs * pack_size)
  }

  expect replay(
    days_of(wanted.map(units => DailyUnits(units))),
    level,
    lead_days,
    pack_size,
    order_days,
  ) == expected
}
