// Puts the parts together, to advise on one item.
import time { Date }
import ./demand { Demand }
import ./fit
import ./history { Day, days_that_count }
import ./input { Item }
import ./level as levels
import ./order { Order, Pace }
import ./quantities { Stock }
import ./replay { Replay }

pub data Advice {
  daily: Demand,
  days_used: Size,
  days_sold_out: Size,  // Those of the days used whose sales were cut short by an empty shelf.
  level: Stock,
  order: Order,
  replay: Replay,
}

// Returns none if no day says anything about demand. A level of zero would then be a guess, and
// would keep a new or long-unavailable item off the shelf for good.
pub fn advise(item: Item, days: [Day], replay_from: Date) -> Advice? {
  // An order is due just when the item's stock, with what's on its way, is below its level.
  claim if result is some(advice) {
    (advice.order is :now(_, _)) == (item.on_hand + item.on_order < advice.level)
  }

  // It's then the fewest whole packs that reach the level.
  claim if result is some(advice) and advice.order is :now(packs, units) {
    units == packs * item.pack_size
      and advice.level <= item.on_hand + item.on_order + units < advice.level + item.pack_size
  }

  // A later order is due when the stock, at the average of the days that count, is first below it.
  claim if result is some(advice) and advice.order is :in_days(wait) {
    counted = days_that_count(days)
    sold = counted.sum(day => Int(day.sold))
    spare = item.on_hand + item.on_order - advice.level
    (wait - 1) * sold <= spare * counted.size < wait * sold
  }

  // There's advice just when a day counts.
  claim (result is none) == days_that_count(days).is_empty()

  // The model is fitted to the sales of just those days, once each.
  claim before fit.best_model(sales) { sales == days_that_count(days).map(day => day.sold) }
  claim if result is some(advice) {
    advice.days_used == days_that_count(days).size
      and last fit.best_model returned some(daily)
      and identical(daily, advice.daily)
  }

  // The replay is of the recent ones, on the item's own terms and at the advised level.
  claim before replay.replay(replayed, _, lead_days, pack_size) {
    replayed == days_that_count(days).filter(day => day.date >= replay_from)
      and lead_days == item.lead_days
      and pack_size == item.pack_size
  }

  claim if result is some(advice) {
    last replay.replay(_, level, _, _) returned outcome
      and level == advice.level
      and outcome == advice.replay
  }

  // So neither takes an empty shelf for no demand.
  claim before replay.replay(replayed, _, _, _) {
    every day in replayed { days.has(day) and (day.was_available or day.sold > 0) }
  }

  counted = history.demand_days(days)
  daily = try fit.best_model(counted.map(day => day.sold))
  level = levels.reorder_level(daily, item.lead_days, item.risk)
  pace = Pace { units: history.units_sold(counted), days: counted.size }
  recent = counted.filter(day => day.date >= replay_from)
  Advice {
    daily,
    days_used: counted.size,
    days_sold_out: counted.count(day => not day.was_available),
    level,
    order: order.next_order(level, item.on_hand, item.on_order, item.pack_size, pace),
    replay: replay.replay(recent, level, item.lead_days, item.pack_size),
  }
}
