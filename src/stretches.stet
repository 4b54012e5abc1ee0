// Checks a level against an item's own history, which its model may not suit, and raises it if the
// history outran it.
import time { epoch_day }
import ./history { Day }
import ./quantities { LeadDays, Percent, Risk, Stock }
import ./schedule { Wait }

// Fewer stretches than this, or a share within this many points of the risk, could well be luck.
const enough_stretches = 28
const margin: Percent = 5

// A stretch is `lead_days` + `wait` consecutive dates that all count, which is how long a level has
// to last. It outran the level if it sold more than that.
pub data Stretches { count: Size, outran: Size }

// The units sold in each stretch of this many days, by the day that it ends on.
pub spec fn sales_in_stretches(counted: [Day], length: Int) -> [Int] {
  last = counted.last() else return []
  earlier = sales_in_stretches(counted[..counted.size - 1], length)
  first = counted.get(counted.size - length) else return earlier
  if epoch_day(last.date) - epoch_day(first.date) + 1 != length { return earlier }
  earlier + [counted.last_items(length).sum(day => Int(day.sold))]
}

// Says whether, of 28 stretches or more, the share that sold more than the level is over 5 points
// above the risk.
pub spec fn is_outrun(level: Int, sales: [Int], risk: Risk) -> Bool {
  sales.size >= 28
    and sales.count(sold => sold > level) * 1_000_000 > (risk.units + 50_000) * sales.size
}

// Returns the units sold in each stretch. `counted` has the days that count, in order. Stretches
// overlap, so any of them may end one.
pub fn totals(counted: [Day], lead_days: LeadDays, wait: Wait) -> List<Stock> {
  claim result == sales_in_stretches(counted, lead_days + wait)

  first_to_last = lead_days + wait - 1
  var sales = List<Stock>(), sold = 0
  for at, last in counted {
    invariant sales == sales_in_stretches(counted[..at], lead_days + wait)
    invariant sold == counted[max(at - first_to_last, 0)..at].sum(day => Int(day.sold))

    sold += last.sold
    if at < first_to_last { continue }

    first = counted[at - first_to_last]
    if time.days_between(first.date, last.date) == first_to_last { sales.push(sold) }
    sold -= first.sold
  }

  sales
}

pub fn tally(sales: [Stock], level: Stock) -> Stretches {
  Stretches { count: sales.size, outran: sales.count(sold => sold > level) }
}

// The share is compared in whole chances in a million, so that one just at the margin is allowed.
fn Stretches.outran_too_often(self, risk: Risk) -> Bool {
  @count >= enough_stretches and @outran * 1_000_000 > (risk.units + margin.units) * @count
}

// Says whether a level is the lowest, from the model's on, that isn't outrun.
pub spec fn is_just_enough(level: Int, model_level: Int, sales: [Int], risk: Risk) -> Bool {
  level >= model_level
    and not is_outrun(level, sales, risk)
    and every lower in model_level..level { is_outrun(lower, sales, risk) }
}

// Returns the model's level, or if the stretches outran that too often, the lowest that they
// didn't.
pub fn raise(model_level: Stock, sales: [Stock], risk: Risk) -> Stock {
  claim is_just_enough(result, model_level, sales, risk)

  if not tally(sales, model_level).outran_too_often(risk) { return model_level }

  // No stretch outran the most that any sold.
  var low = model_level, high = sales.max() else panic("a stretch outran the level")
  while low < high {
    invariant model_level <= low <= high and not is_outrun(high, sales, risk)
    invariant every lower in model_level..low { is_outrun(lower, sales, risk) }

    middle = low + (high - low) / 2
    if tally(sales, middle).outran_too_often(risk) { low = middle + 1 } else { high = middle }
  }

  low
}
