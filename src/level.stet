// Sets the reorder level: the least stock that keeps the chance of running out acceptable.
import ./demand { Demand }
import ./quantities { LeadDays, Risk, Stock }

type PerMillion = Int where 0 <= it <= 1_000_000

// Stock is looked at once a day, after closing. If nothing is ordered tonight, the next order goes
// out tomorrow night, so the stock has to last for one day more than a delivery takes.
pub fn reorder_level(daily: Demand, lead_days: LeadDays, risk: Risk) -> Stock {
  demand = daily.over(lead_days + 1)
  lowest_safe_level(risk, ample_stock(demand), stock => per_million(demand.chance_above(stock)))
}

// This rounds up, to err on the side of safety.
fn per_million(chance: F64) -> PerMillion {
  (chance * 1e6).ceil().to_int(0, 1_000_000) else panic("a chance is from 0 to 1")
}

// By Chebyshev's inequality, demand is more than 1,000 standard deviations above its mean less than
// once in a million, which is the lowest Risk.
fn ample_stock(demand: Demand) -> Stock {
  units = (demand.mean + 1001.0 * demand.variance.sqrt()).ceil().to_int(0, 1_000_000_000_000)
  units else panic("the limits on daily sales and lead times keep this in range")
}

// `chance_with` gives the chances in a million of running out with some stock. It's a parameter
// because a claim can't call C. The claims hold for any function that always gives the same answer
// to the same question.
fn lowest_safe_level(
  risk: Risk,
  ample: Stock,
  chance_with: readonly fn(Stock) -> PerMillion,
) -> Stock {
  // The level is safe enough, and one unit less wouldn't be.
  claim chance_with(result) <= risk.units
  claim result == 0 or chance_with(result - 1) > risk.units

  if chance_with(ample) > 1 { panic("ample stock is enough for any risk") }
  bisect(risk, 0, ample, chance_with)
}

// Asking for fewer shortages never lowers a reorder level.
pub proof fn less_risk_never_lowers_the_level(
  strict: Risk,
  loose: Risk,
  ample: Stock,
  chance_with: fn(Stock) -> PerMillion,
) {
  require strict <= loose

  claim if lowest_safe_level(strict, ample, chance_with) returns strict_level
      and lowest_safe_level(loose, ample, chance_with) returns loose_level {
    strict_level >= loose_level
  }

  bisection_is_monotonic(strict.units, loose.units, 0, ample, chance_with)
}

// Finds where the chance of running out becomes acceptable, given that it is so at `high`.
//
// The first range mustn't depend on the risk. Two risks then try the same levels until they
// disagree about one, and there the stricter goes up. So rounding noise in the tail can't put
// their answers in the wrong order.
fn bisect(
  risk: Risk,
  low: Stock,
  high: Stock,
  chance_with: readonly fn(Stock) -> PerMillion,
) -> Stock {
  require low <= high

  claim low <= result <= high
  claim result == high or chance_with(result) <= risk.units
  claim result == low or chance_with(result - 1) > risk.units
  claim result == bisection(risk.units, low, high, chance_with)

  if low == high { return low }

  middle = (low + high) / 2
  if chance_with(middle) <= risk.units {
    bisect(risk, low, middle, chance_with)
  } else {
    bisect(risk, middle + 1, high, chance_with)
  }
}

// The same search, in a form that a lemma can follow by induction.
spec fn bisection(
  limit: Int,
  low: Stock,
  high: Stock,
  chance_with: fn(Stock) -> PerMillion,
) -> Int {
  claim if low <= high { low <= result <= high }
  decreases high - low

  if low >= high { return low }

  middle = (low + high) / 2
  if chance_with(middle) <= limit {
    bisection(limit, low, middle, chance_with)
  } else {
    bisection(limit, middle + 1, high, chance_with)
  }
}

proof fn bisection_is_monotonic(
  strict: Int,
  loose: Int,
  low: Stock,
  high: Stock,
  chance_with: fn(Stock) -> PerMillion,
) {
  require strict <= loose

  claim bisection(strict, low, high, chance_with) >= bisection(loose, low, high, chance_with)
  decreases high - low

  if low < high {
    middle = (low + high) / 2
    bisection_is_monotonic(strict, loose, low, middle, chance_with)
    bisection_is_monotonic(strict, loose, middle + 1, high, chance_with)
  }
}
