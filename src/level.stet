// Sets the model's level: the least stock that keeps its chance of running out acceptable.
// stretches.stet may then raise that, to give the reorder level.
import ./demand { Demand }
import ./quantities { LeadDays, Risk, Stock }
import ./schedule { Wait }

pub type PerMillion = Int where 0 <= it <= 1_000_000

// Stock is looked at after closing, on each order evening. If nothing is ordered then, the stock
// has to last for the wait until the next one, and then for as long as a delivery takes.
pub fn model_level(daily: Demand, lead_days: LeadDays, wait: Wait, risk: Risk) -> Stock {
  lowest_safe_level(daily.over(lead_days + wait), risk)
}

// The chance of running out with this much stock. It's rounded up, to err on the side of safety.
fn shortage_chance(demand: Demand, stock: Stock) -> PerMillion {
  claim last Demand.chance_above(asked, units) returned chance
    and identical(asked, demand)
    and units == stock
    and (chance * 1e6).ceil().to_int(0, 1_000_000) == result

  (demand.chance_above(stock) * 1e6).ceil().to_int(0, 1_000_000)
    else panic("a chance is from 0 to 1")
}

// By Chebyshev's inequality, demand is more than 1,000 standard deviations above its mean less than
// once in a million, which is the lowest Risk.
fn ample_stock(demand: Demand) -> Stock {
  units = (demand.mean + 1001.0 * demand.variance.sqrt()).ceil().to_int(0, 1_000_000_000_000)
  units else panic("the limits on daily sales and lead times keep this in range")
}

// A claim can't call C, so the claims speak of `chances`, a table of the shortage chance for each
// stock. This says that each chance that was worked out is the one in that table.
pub spec fn agrees_with(chances: [PerMillion]) -> Bool {
  every shortage_chance(_, stock) returned chance { chances.get(stock) == chance }
}

// Says whether a level meets the risk, where one unit less wouldn't.
pub spec fn is_just_safe(level: Int, chances: [PerMillion], risk: Risk) -> Bool {
  0 <= level < chances.size
    and chances[level] <= risk.units
    and (level == 0 or chances[level - 1] > risk.units)
}

// No lower level meets the risk either, so long as more stock never has a higher chance.
pub proof fn no_lower_level_is_safe(level: Stock, chances: [PerMillion], risk: Risk) {
  require is_just_safe(level, chances, risk)
  require every stock in 1..chances.size { chances[stock] <= chances[stock - 1] }

  claim every lower in 0..level { chances[lower] > risk.units }
}

// Where the search's first range ends. All that matters to the claims is that it ignores the risk.
pub spec fn upper_end(mean: F64, variance: F64) -> Int {
  (mean + 1001.0 * variance.sqrt()).ceil().to_int(0, 1_000_000_000_000) else 0
}

// Searches by bisection, from a first range that mustn't depend on the risk. Two risks then try the
// same levels until they disagree about one, and there the stricter goes up. So rounding noise in
// the tail can't put their answers in the wrong order.
fn lowest_safe_level(demand: Demand, risk: Risk) -> Stock {
  claim before shortage_chance(asked, _) { identical(asked, demand) }

  // The level is safe enough, and one unit less wouldn't be.
  claim every chances: List<PerMillion> {
    if agrees_with(chances) { is_just_safe(result, chances, risk) }
  }

  // It's the level that `less_risk_never_lowers_the_model_level` is about.
  claim every chances: List<PerMillion> {
    if agrees_with(chances) {
      result == bisection(chances, risk, 0, upper_end(demand.mean, demand.variance))
    }
  }

  ample = ample_stock(demand)
  if shortage_chance(demand, ample) > 1 { panic("ample stock is enough for any risk") }

  var low: Stock = 0, high = ample
  while low < high {
    invariant every chances: List<PerMillion> {
      if agrees_with(chances) {
        high < chances.size
          and chances[high] <= risk.units
          and (low == 0 or chances[low - 1] > risk.units)
          and bisection(chances, risk, low, high) == bisection(chances, risk, 0, ample)
      }
    }

    middle = low + (high - low) / 2
    if shortage_chance(demand, middle) <= risk.units { high = middle } else { low = middle + 1 }
  }

  low
}

pub spec fn bisection(chances: [PerMillion], risk: Risk, low: Int, high: Int) -> Int {
  claim if low <= high { low <= result <= high }
  decreases high - low

  if low >= high { return low }

  middle = low + (high - low) / 2
  if chances.get(middle) is some(chance) and chance <= risk.units {
    bisection(chances, risk, low, middle)
  } else {
    bisection(chances, risk, middle + 1, high)
  }
}

// Asking for fewer shortages never lowers the model's level, whatever the table holds.
pub proof fn less_risk_never_lowers_the_model_level(
  chances: [PerMillion],
  strict: Risk,
  loose: Risk,
  low: Int,
  high: Int,
) {
  require strict <= loose

  claim bisection(chances, strict, low, high) >= bisection(chances, loose, low, high)
  decreases high - low

  if low < high {
    middle = low + (high - low) / 2
    less_risk_never_lowers_the_model_level(chances, strict, loose, low, middle)
    less_risk_never_lowers_the_model_level(chances, strict, loose, middle + 1, high)
  }
}
