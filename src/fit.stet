// Chooses the model that best explains an item's daily sales.
import ./demand { Demand }
import ./quantities { DailyUnits }

// The variance that rounding to whole units causes. It keeps the bell curve from having no width.
const rounding_variance = 1.0 / 12.0

// Sales with less spread than this many times Poisson's can't be told from Poisson, and would give
// the negative binomial a shape so large that its lgamma terms cancel to noise.
const least_bursty_ratio = 1.01

// Any candidate gives each day some chance. One with an infinite penalty would lose unnoticed,
// however well it fitted the other days.
type Penalty = F64 where it.is_finite()

// Returns the model of one day's demand, or none if there are no days to go by.
pub fn best_model(days: [DailyUnits]) -> Demand? {
  claim (result is none) == days.is_empty()

  if days.is_empty() { return none }

  var frequencies = Map<DailyUnits, Int>()
  for units in days { frequencies.increment(units) }
  candidates(days).min_by(demand => penalty(demand, frequencies, days.size))
}

// Each candidate has the sales' own mean, and the sales' variance if it can. Poisson is first, so
// it wins a tie.
fn candidates(days: [DailyUnits]) -> List<Demand> {
  mean = F64(days.sum(units => Int(units))) / F64(days.size)
  var found: List<Demand> = [Demand { model: :poisson, mean, variance: mean }]

  // The penalty for a model with two parameters is only defined from four days on.
  if days.size < 4 { return found }

  variance = days.sum(units => (F64(units) - mean).powi(2)) / F64(days.size - 1)
  curve_variance = max(variance, rounding_variance)

  // A bell curve that reaches well below zero can fit a slow seller, but understates its tail.
  if mean >= 2.0 * curve_variance.sqrt() {
    found.push(Demand { model: :normal, mean, variance: curve_variance })
  }

  if variance > mean * least_bursty_ratio {
    found.push(Demand { model: :negative_binomial, mean, variance })
  }

  found
}

// Akaike's information criterion, corrected for small samples (AICc). Lower is better.
fn penalty(demand: Demand, frequencies: Map<DailyUnits, Int>, day_count: Int) -> Penalty {
  var log_likelihood = 0.0
  for units, count in frequencies { log_likelihood += F64(count) * demand.log_chance_of(units) }

  // With two days or fewer Poisson is the only candidate, so its penalty doesn't matter.
  parameters = if demand.model is :poisson { 1 } else { 2 }
  spare_days = max(day_count - parameters - 1, 1)
  2.0 * F64(parameters * day_count) / F64(spare_days) - 2.0 * log_likelihood
}
