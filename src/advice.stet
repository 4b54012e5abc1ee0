// Puts the parts together, to advise on one item.
import time { Date }
import ./counting { days_that_count }
import ./demand { Demand }
import ./fit
import ./history { Day }
import ./input { Item }
import ./level as levels { PerMillion }
import ./libm { Libm }
import ./order { Amount, Order, Pace }
import ./quantities { Risk, Stock }
import ./replay { Replay }
import ./replay_days
import ./schedule { Weekday, Weekdays, weekday_of }
import ./stretches { Stretches }

pub data Advice {
  daily: Demand,
  days_used: Size,
  days_sold_out: Size,  // Those of the days used whose sales were cut short by an empty shelf.
  days_averaged: Size,  // The days out that the replay takes at average sales.
  model_level: Stock,
  level: Stock,  // It's above the model's if past sales outran that too often.
  order: Order,
  replay: Replay,
  stretches: Stretches,  // How the model's level fared.
}

pub data Entry {
  item: Item,
  days_unavailable: Size,
  days_presumed_out: Size,  // Those with no row, which `--gaps zero` or `--closed` took as out.
  advice: Advice?,
}

// Returns none if no day says anything about demand. A level of zero would then be a guess, and
// would keep a new or long-unavailable item off the shelf for good. A closed day with no row says
// nothing by itself, since it had no sales only because the shop was closed.
pub fn advise(
  item: Item,
  days: [Day],
  replay_from: Date,
  tonight: Date,
  closed: Weekdays,
) -> Advice? uses Libm {
  // There's advice just when a day counts, other than a closed day with no row.
  claim (result is not none) == days_that_count(days).any(day => day.source is not :closed)

  // The model is fitted once, to the sales of just the days that count.
  claim fit.best_model.calls.size == if result is none { 0 } else { 1 }
  claim before fit.best_model(sales) { sales == days_that_count(days).map(day => day.sold) }
  claim if result is some(advice) {
    advice.days_used == days_that_count(days).size
      and last fit.best_model returned some(daily)
      and identical(daily, advice.daily)
  }

  // The model's level is the least that meets the item's own risk, by the model's chances over the
  // lead time and the supplier's wait.
  claim before levels.shortage_chance(asked, _) {
    last fit.best_model returned some(daily)
      and is_total_of(asked, daily, item.lead_days + item.order_days.wait())
  }

  claim every chances: List<PerMillion> {
    if result is some(advice) and levels.agrees_with(chances) {
      has_model_level_for(item, advice, chances)
    }
  }

  // The level is the lowest, from the model's on, that the item's sales didn't outrun too often.
  claim if result is some(advice) {
    stretches.is_just_enough(advice.level, advice.model_level, past_sales(item, days), item.risk)
  }

  // The order is for the right evening, and has the fewest whole packs that reach the level.
  claim if result is some(advice) {
    has_right_order(advice, item, days_that_count(days), weekday_of(tonight), closed)
  }

  // The replay has every recent day, and is on the item's own terms and at the advised level.
  claim before replay.replay(replayed, _, _, _, _) { skips_nothing(replayed, days, replay_from) }
  claim before replay.replay(replayed, _, _, _, _) { fills_days_out(replayed, days, replay_from) }
  claim before replay.replay(_, _, lead_days, pack_size, order_days) {
    lead_days == item.lead_days and pack_size == item.pack_size and order_days == item.order_days
  }

  claim if result is some(advice) {
    last replay.replay(_, level, _, _, _) returned outcome
      and level == advice.level
      and outcome == advice.replay
  }

  counted = counting.demand_days(days)
  if counted.all(day => day.source is :closed) { return none }

  daily = fit.best_model(counted.map(day => day.sold)) else panic("a day counts")
  wait = item.order_days.wait()
  model_level = levels.model_level(daily, item.lead_days, wait, item.risk)
  stretch_sales = stretches.totals(counted, item.lead_days, wait)
  level = stretches.raise(model_level, stretch_sales, item.risk)
  pace = Pace { units: counting.units_sold(counted), days: counted.size }
  recent = replay_days.days_to_replay(days, replay_from)
  Advice {
    daily,
    days_used: counted.size,
    days_sold_out: counted.count(day => not day.was_available),
    days_averaged: recent.size - counted.count(day => day.date >= replay_from),
    model_level,
    level,
    order: order.next_order(level, item, pace, weekday_of(tonight), closed),
    replay: replay.replay(recent, level, item.lead_days, item.pack_size, item.order_days),
    stretches: stretches.tally(stretch_sales, model_level),
  }
}

// Below are the terms that those claims use, for the level, the order and the replay in turn.

spec fn is_total_of(total: Demand, daily: Demand, day_count: Int) -> Bool {
  total.model == daily.model
    and identical(total.mean, daily.mean * F64(day_count))
    and identical(total.variance, daily.variance * F64(day_count))
}

spec fn past_sales(item: Item, days: [Day]) -> [Int] {
  stretches.sales_in_stretches(days_that_count(days), item.lead_days + item.order_days.wait())
}

spec fn search_end(item: Item, daily: Demand) -> Int {
  day_count = F64(item.lead_days + item.order_days.wait())
  levels.upper_end(daily.mean * day_count, daily.variance * day_count)
}

spec fn has_model_level_for(item: Item, advice: Advice, chances: [PerMillion]) -> Bool {
  levels.is_just_safe(advice.model_level, chances, item.risk)
    and advice.model_level
      == levels.bisection(chances, item.risk, 0, search_end(item, advice.daily))
}

// Asking for fewer shortages never lowers the level in an item's advice, raised or not. `advise`
// fits its model to the sales alone, so if the C library repeats its answers, both risks get one
// model and one table.
pub proof fn less_risk_never_lowers_the_advised_level(
  item: Item,
  days: [Day],
  advice: Advice,
  less_risk: Risk,
  safer: Advice,
  chances: [PerMillion],
) {
  spec sales = past_sales(item, days)

  require less_risk <= item.risk, identical(safer.daily, advice.daily)
  require has_model_level_for(item, advice, chances)
  require has_model_level_for(Item { ..item, risk: less_risk }, safer, chances)
  require stretches.is_just_enough(advice.level, advice.model_level, sales, item.risk)
  require stretches.is_just_enough(safer.level, safer.model_level, sales, less_risk)

  claim safer.level >= advice.level

  end = search_end(item, advice.daily)
  levels.less_risk_never_lowers_the_model_level(chances, less_risk, item.risk, 0, end)
}

// Says whether the order is the one that the item's stock calls for, with what's on its way.
// Average sales are `sold` in `counted.size` days, and are compared without dividing.
spec fn has_right_order(
  advice: Advice,
  item: Item,
  counted: [Day],
  tonight: Weekday,
  closed: Weekdays,
) -> Bool {
  stock = item.on_hand + item.on_order
  sold = counted.sum(day => Int(day.sold))
  match advice.order {
    // It's below the level, and its supplier takes orders tonight.
    :now(amount) => {
      stock < advice.level
        and item.order_days.has(tonight)
        and is_fewest_packs(amount, item, advice.level)
    }
    // It's below the level, and waits for the next order evening. It may run out just if the stock
    // is less than average sales until then and over the lead time. It gets its amount just if the
    // shop is closed from tomorrow through that evening, so there are no later sales to ask with.
    :due(evening, may_run_out, amount) => {
      later = item.order_days.days_until_next(tonight)
      stock < advice.level
        and not item.order_days.has(tonight)
        and evening == tonight.plus(later)
        and item.order_days.has(evening)
        and may_run_out == (stock * counted.size < (later + item.lead_days) * sold)
        and (amount is not none) == every ahead in 1..=later { closed.has(tonight.plus(ahead)) }
        and if amount is some(known) { is_fewest_packs(known, item, advice.level) }
    }
    // That's the first order evening when average sales have taken the stock below the level.
    :in_days(later) => {
      spare = stock - advice.level
      0 < advice.level <= stock
        and item.order_days.has(tonight.plus(later))
        and spare * counted.size < later * sold
        and every sooner in 0..later {
          if item.order_days.has(tonight.plus(sooner)) { sooner * sold <= spare * counted.size }
        }
    }
    :not_needed => advice.level == 0
  }
}

spec fn is_fewest_packs(amount: Amount, item: Item, level: Int) -> Bool {
  amount.units == amount.packs * item.pack_size
    and level <= item.on_hand + item.on_order + amount.units < level + item.pack_size
}

// If a recent day counts, the replay skips no date, and takes no day for less than it sold.
spec fn skips_nothing(replayed: [Day], days: [Day], replay_from: Date) -> Bool {
  if days_that_count(days).any(day => day.date >= replay_from) {
    replay_days.leaves_nothing_out(replayed, days.filter(day => day.date >= replay_from), days)
  } else {
    replayed.is_empty()
  }
}

// An empty shelf isn't taken for no demand: up to any date, the days out get average demand.
spec fn fills_days_out(replayed: [Day], days: [Day], replay_from: Date) -> Bool {
  recorded = days.filter(day => day.date >= replay_from)
  replayed.size <= recorded.size and every end in 0..=replayed.size {
    replay_days.averages_days_out(replayed[..end], recorded[..end], days)
  }
}
