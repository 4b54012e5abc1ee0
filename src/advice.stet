// Puts the parts together, to advise on one item.
import time { Date }
import ./demand { Demand }
import ./fit
import ./history { Day }
import ./input { Item }
import ./level as levels
import ./order { Order, Pace }
import ./quantities { Stock }
import ./replay { Replay }

pub data Advice {
  daily: Demand,
  days_used: Size,
  days_sold_out: Size,  // Those of the days used whose sales were cut short by an empty shelf.
  level: Stock,
  order: Order,
  replay: Replay,
}

// Returns none if no day says anything about demand. A level of zero would then be a guess, and
// would keep a new or long-unavailable item off the shelf for good.
pub fn advise(item: Item, days: [Day], replay_from: Date) -> Advice? {
  // An order is due just when the item's stock, with what's on its way, is below its level.
  claim if result is some(advice) {
    (advice.order is :now(_, _)) == (item.on_hand + item.on_order < advice.level)
  }

  // It's then the fewest whole packs that reach the level.
  claim if result is some(advice) and advice.order is :now(packs, units) {
    units == packs * item.pack_size
      and advice.level <= item.on_hand + item.on_order + units < advice.level + item.pack_size
  }

  // The model and the replay see the same days, so neither takes an empty shelf for no demand.
  counted = history.demand_days(days)
  daily = try fit.best_model(counted.map(day => day.sold))
  level = levels.reorder_level(daily, item.lead_days, item.risk)
  pace = Pace { units: history.units_sold(counted), days: counted.size }
  recent = counted.filter(day => day.date >= replay_from)
  Advice {
    daily,
    days_used: counted.size,
    days_sold_out: counted.count(day => not day.was_available),
    level,
    order: order.next_order(level, item.on_hand, item.on_order, item.pack_size, pace),
    replay: replay.replay(recent, level, item.lead_days, item.pack_size),
  }
}
