import ./helpers { amount, available, date_of, days_of, march, no_replay, out, tea, weekly }
import ./quantities { DailyUnits, Risk }
import ./replay { Shortage }
import ./schedule { no_days }

const thursday = Date { year: 2026, month: 12, day: 31 }

fn apart_from_replay(advice: Advice) -> Advice {
  Advice { ..advice, days_averaged: 0, replay: no_replay }
}

test "an item is fitted, given a level, ordered and replayed" {
  // Five days at a Poisson mean of 2 need a level of 15, which is 10 more than the stock.
  expect advise(tea, days_of([1, none, 2, none, 3]), date_of(2), thursday, no_days) == Advice {
    daily: Demand { model: :poisson, mean: 2.0, variance: 2.0 },
    days_used: 3,
    days_sold_out: 0,
    days_averaged: 1,
    model_level: 15,
    level: 15,
    order: :now(amount(2, 12)),
    replay: Replay { sold: 7, shortages: [], orders: [6, 0, 6] },
    stretches: Stretches { count: 0, outran: 0 },
  }
}

test "the level and the stretches cover the supplier's wait" {
  item = Item { ..tea, lead_days: 1, order_days: weekly([:mon, :thu]) }
  advice = advise(item, days_of([1, 2, 3, 0, 4, 2]), date_of(0), thursday, no_days)
    else panic("there are sales")
  expect advice.level == 15 and advice.stretches == Stretches { count: 2, outran: 0 }
}

test "an item that can't be ordered tonight is due on its supplier's next evening" {
  item = Item { ..tea, order_days: weekly([:wed, :sat]) }
  expect advise(item, days_of([1, 2, 3]), date_of(0), thursday, no_days)?.order
    == :due(:sat, true, none)
}

test "a burst beyond the level shows up in the replay, if it's recent" {
  days = days_of(List.filled_by(200, index => if index is 20 | 190 { some(30) } else { some(0) }))
  advice = advise(tea, days, date_of(150), thursday, no_days) else panic("there are sales")
  expect advice.replay.shortages == [Shortage { date: date_of(190), units: 30 - advice.level }]
}

test "a burst that emptied the shelf still counts as demand" {
  burst = Day { date: date_of(3), sold: 12, was_available: false, source: :row }
  advice = advise(tea, days_of([0, 0, 0]) + [burst], date_of(0), thursday, no_days)
    else panic("there are sales")
  expect advice.daily.mean == 3.0 and advice.days_sold_out == 1 and advice.replay.sold == 12
}

// The 33 spare units last exactly 30 days, which leaves the stock at the level and not below it.
test "an order isn't due a day early when the spare stock is a multiple of the average" {
  days = days_of(List.filled_by(60, index => if index < 6 { some(2) } else { some(1) }))
  item = Item { ..tea, on_hand: 38 }
  advice = advise(item, days, date_of(0), thursday, no_days) else panic("there are sales")
  expect advice.level == 7 and advice.order == :in_days(31)
}

test "an item that was never available gets no advice" {
  expect advise(tea, days_of([]), date_of(0), thursday, no_days) is none
  expect advise(tea, days_of([none, none]), date_of(0), thursday, no_days) is none
}

test "closed days with no row are used, but aren't enough for advice" {
  closed = Day { ..available(1, 0), source: :closed }
  expect advise(tea, [closed, out(2, 0)], march(1), thursday, weekly([:sun])) is none

  monday = Day { ..available(2, 0), source: each(:row, :zero_gap) }
  expect advise(tea, [closed, monday], march(1), thursday, weekly([:sun]))?.days_used == 2
}

test "days when the shelf was empty change no model, level or order, wherever they fall" (
  item: Item,
  sales: List<DailyUnits?>,
  replay_from: u8,
) {
  days = days_of(sales)
  with_them = advise(item, days, date_of(replay_from), thursday, no_days)
  without =
    advise(item, days.filter(day => day.was_available), date_of(replay_from), thursday, no_days)
  expect with_them.map(advice => apart_from_replay(advice))
    == without.map(advice => apart_from_replay(advice))
}

test "asking for fewer shortages never lowers the advised level" (
  item: Item,
  days: List<Day>,
  risk: Risk,
) {
  given = advise(item, days, date_of(0), thursday, no_days)?.level else 0
  changed = advise(Item { ..item, risk }, days, date_of(0), thursday, no_days)?.level else 0
  expect if risk <= item.risk { changed >= given } else { changed <= given }
}

// Generated days are seldom consecutive, so these have the stretches that it takes to raise a
// level.
test "asking for fewer shortages never lowers a level after one huge sale" (
  week: [u8; 7],
  huge: DailyUnits,
  lead_days: u8,
) {
  days = days_of(List.filled_by(120, at => if at == 50 { huge } else { DailyUnits(week[at % 7]) }))
  risks: List<Risk> = [99.9999, 95, 90, 50, 10, 5, 1, 0.0001]
  advised = risks.map(risk => {
    item = Item { ..tea, lead_days: lead_days % 30, risk }
    advise(item, days, date_of(0), thursday, no_days)?.level else panic("there are sales")
  })

  expect advised.is_sorted()
}

// The last day counts, so there's always a replay.
test "the replay is at least as short as the recorded sales alone would have been" (
  sales: List<(u8, Bool)>,
  lead_days: u8,
) {
  item = Item { ..tea, lead_days: lead_days % 5, pack_size: 1, risk: 50 }
  days = List.filled_by(sales.size + 1, index => {
    (sold, was_available) = sales.get(index) else (1, true)
    Day { date: date_of(index), sold, was_available, source: :row }
  })

  advice = advise(item, days, date_of(0), thursday, no_days) else panic("the last day counts")
  recorded = replay.replay(days, advice.level, item.lead_days, item.pack_size, item.order_days)
  expect advice.replay.units_short() >= recorded.units_short()
  expect advice.replay.day_count() == days.size
}
