// Puts the parts together, to advise on one item.
import time { Date }
import ./counting { days_that_count }
import ./demand { Demand }
import ./fit
import ./history { Day }
import ./input { Item }
import ./level as levels { PerMillion }
import ./libm { Libm }
import ./order { Order, Pace }
import ./quantities { Risk, Stock }
import ./replay { Replay }
import ./replay_days
import ./schedule { Weekdays, weekday_of }
import ./stretches { Stretches }

pub data Advice {
  daily: Demand,
  days_used: Size,
  days_sold_out: Size,  // Those of the days used whose sales were cut short by an empty shelf.
  days_averaged: Size,  // The days out that the replay takes at average sales.
  model_level: Stock,
  level: Stock,  // It's above the model's if past sales outran that too often.
  order: Order,
  replay: Replay,
  stretches: Stretches,  // How the model's level fared.
}

pub data Entry {
  item: Item,
  days_unavailable: Size,
  days_presumed_out: Size,  // Those with no row, which `--gaps zero` or `--closed` took as out.
  advice: Advice?,
}

// Returns none if no day says anything about demand. A level of zero would then be a guess, and
// would keep a new or long-unavailable item off the shelf for good. A closed day with no row says
// nothing by itself, since it had no sales only because the shop was closed.
pub fn advise(
  item: Item,
  days: [Day],
  replay_from: Date,
  tonight: Date,
  closed: Weekdays,
) -> Advice? uses Libm {
  spec stock = item.on_hand + item.on_order
  spec weekday = weekday_of(tonight)

  // An order is due just when the item's stock, with what's on its way, is below its level, and is
  // placed tonight just if its supplier takes orders then.
  claim if result is some(advice) {
    (advice.order is :now(_) | :due(_, _, _)) == (stock < advice.level)
      and (advice.order is :now(_)) == (stock < advice.level and item.order_days.has(weekday))
  }

  // It's then the fewest whole packs that reach the level.
  claim if result is some(advice) and advice.order is :now(amount) {
    amount.units == amount.packs * item.pack_size
      and advice.level <= stock + amount.units < advice.level + item.pack_size
  }

  // If it can't be placed tonight, it waits for the next order evening. It may run out just if the
  // stock is less than average sales until then and over the lead time.
  claim if result is some(advice) and advice.order is :due(evening, may_run_out, _) {
    counted = days_that_count(days)
    sold = counted.sum(day => Int(day.sold))
    later = item.order_days.days_until_next(weekday)
    evening == weekday.plus(later)
      and item.order_days.has(evening)
      and may_run_out == (stock * counted.size < (later + item.lead_days) * sold)
  }

  // It gets its amount just if the shop is closed from tomorrow through that evening, when the
  // buyer has no later sales to ask with. That too is the fewest whole packs that reach the level.
  claim if result is some(advice) and advice.order is :due(_, _, amount) {
    later = item.order_days.days_until_next(weekday)
    (amount is not none) == every ahead in 1..=later { closed.has(weekday.plus(ahead)) }
  }

  claim if result is some(advice) and advice.order is :due(_, _, some(amount)) {
    amount.units == amount.packs * item.pack_size
      and advice.level <= stock + amount.units < advice.level + item.pack_size
  }

  // Otherwise, unless the level is zero, it's due on the first order evening when the stock is
  // below the level, at the average sales of the days that count.
  claim if result is some(advice) { (advice.order is :not_needed) == (advice.level == 0) }
  claim if result is some(advice) and advice.order is :in_days(later) {
    counted = days_that_count(days)
    sold = counted.sum(day => Int(day.sold))
    spare = stock - advice.level
    item.order_days.has(weekday.plus(later))
      and spare * counted.size < later * sold
      and every sooner in 0..later {
        if item.order_days.has(weekday.plus(sooner)) { sooner * sold <= spare * counted.size }
      }
  }

  // There's advice just when a day counts, other than a closed day with no row.
  claim (result is not none) == days_that_count(days).any(day => day.source is not :closed)

  // The model is fitted to the sales of just those days, once each.
  claim before fit.best_model(sales) { sales == days_that_count(days).map(day => day.sold) }
  claim if result is some(advice) {
    advice.days_used == days_that_count(days).size
      and last fit.best_model returned some(daily)
      and identical(daily, advice.daily)
  }

  // The replay is on the item's own terms and at the advised level.
  claim before replay.replay(_, _, lead_days, pack_size, order_days) {
    lead_days == item.lead_days and pack_size == item.pack_size and order_days == item.order_days
  }

  claim if result is some(advice) {
    last replay.replay(_, level, _, _, _) returned outcome
      and level == advice.level
      and outcome == advice.replay
  }

  // If a recent day counts, the replay skips no date, and takes no day for less than it sold.
  claim before replay.replay(replayed, _, _, _, _) {
    if days_that_count(days).any(day => day.date >= replay_from) {
      replay_days.leaves_nothing_out(replayed, days.filter(day => day.date >= replay_from), days)
    } else {
      replayed.is_empty()
    }
  }

  // An empty shelf isn't taken for no demand: up to any date, the days out get average demand.
  claim before replay.replay(replayed, _, _, _, _) {
    recorded = days.filter(day => day.date >= replay_from)
    every end in 0..=replayed.size {
      replay_days.averages_days_out(replayed[..end], recorded[..end], days)
    }
  }

  // The model's level is found from its chances over the lead time and the supplier's wait.
  claim before levels.shortage_chance(asked, _) {
    last fit.best_model returned some(daily)
      and is_total_of(asked, daily, item.lead_days + item.order_days.wait())
  }

  claim fit.best_model.calls.size == if result is none { 0 } else { 1 }

  // It meets the item's own risk, and one unit less wouldn't.
  claim every chances: List<PerMillion> {
    if result is some(advice) and levels.agrees_with(chances) {
      has_model_level_for(item, advice, chances)
    }
  }

  // Whatever the model says, the item's own sales don't outrun its level too often.
  claim if result is some(advice) {
    not stretches.is_outrun(advice.level, past_sales(item, days), item.risk)
  }

  // The level is never below the model's, and is only above it as far as that takes.
  claim if result is some(advice) {
    stretches.is_just_enough(advice.level, advice.model_level, past_sales(item, days), item.risk)
  }

  counted = counting.demand_days(days)
  if counted.all(day => day.source is :closed) { return none }

  daily = fit.best_model(counted.map(day => day.sold)) else panic("a day counts")
  wait = item.order_days.wait()
  model_level = levels.model_level(daily, item.lead_days, wait, item.risk)
  stretch_sales = stretches.totals(counted, item.lead_days, wait)
  level = stretches.raise(model_level, stretch_sales, item.risk)
  pace = Pace { units: counting.units_sold(counted), days: counted.size }
  recent = replay_days.days_to_replay(days, replay_from)
  Advice {
    daily,
    days_used: counted.size,
    days_sold_out: counted.count(day => not day.was_available),
    days_averaged: recent.size - counted.count(day => day.date >= replay_from),
    model_level,
    level,
    order: order.next_order(level, item, pace, weekday_of(tonight), closed),
    replay: replay.replay(recent, level, item.lead_days, item.pack_size, item.order_days),
    stretches: stretches.tally(stretch_sales, model_level),
  }
}

spec fn is_total_of(total: Demand, daily: Demand, day_count: Int) -> Bool {
  total.model == daily.model
    and identical(total.mean, daily.mean * F64(day_count))
    and identical(total.variance, daily.variance * F64(day_count))
}

spec fn past_sales(item: Item, days: [Day]) -> [Int] {
  stretches.sales_in_stretches(days_that_count(days), item.lead_days + item.order_days.wait())
}

spec fn search_end(item: Item, daily: Demand) -> Int {
  day_count = F64(item.lead_days + item.order_days.wait())
  levels.upper_end(daily.mean * day_count, daily.variance * day_count)
}

spec fn has_model_level_for(item: Item, advice: Advice, chances: [PerMillion]) -> Bool {
  levels.is_just_safe(advice.model_level, chances, item.risk)
    and advice.model_level
      == levels.bisection(chances, item.risk, 0, search_end(item, advice.daily))
}

// Asking for fewer shortages never lowers the level in an item's advice, raised or not. `advise`
// fits its model to the sales alone, so if the C library repeats its answers, both risks get one
// model and one table.
pub proof fn less_risk_never_lowers_the_advised_level(
  item: Item,
  days: [Day],
  advice: Advice,
  less_risk: Risk,
  safer: Advice,
  chances: [PerMillion],
) {
  spec sales = past_sales(item, days)

  require less_risk <= item.risk, identical(safer.daily, advice.daily)
  require has_model_level_for(item, advice, chances)
  require has_model_level_for(Item { ..item, risk: less_risk }, safer, chances)
  require stretches.is_just_enough(advice.level, advice.model_level, sales, item.risk)
  require stretches.is_just_enough(safer.level, safer.model_level, sales, less_risk)

  claim safer.level >= advice.level

  end = search_end(item, advice.daily)
  levels.less_risk_never_lowers_the_model_level(chances, less_risk, item.risk, 0, end)
}
