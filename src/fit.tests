import random
import ./demand { Model }

fn model_of(days: [DailyUnits]) -> Str { best_model(days)?.model.name else "none" }

// Counts the customers who come on one day, when each of many has a small chance of coming.
fn customers(edit rng: random.Rng, mean: F64) -> DailyUnits {
  var count = 0
  for _ in 0..500 {
    if rng.chance(mean / 500.0) { count += 1 }
  }

  count
}

test "no days give no model" { expect best_model([]) is none }

test "the mean and the variance are those of the sales" {
  expect best_model([98, 102, 100, 99, 101, 100])
    == Demand { model: :normal, mean: 100.0, variance: 2.0 }
}

test "a steady seller gets the bell curve" {
  expect model_of([40, 42, 39, 41, 38, 40, 43, 37, 40, 41]) == "normal"
  expect model_of(List.filled(30, 5)) == "normal"
}

// The odd day is more than 40 standard deviations out, where its chance is too small for a float.
test "one odd day in five years doesn't cost a steady seller its bell curve" {
  odd_day: DailyUnits = each(0, 12, 48)
  expect model_of([odd_day] + List.filled(5 * 364 - 1, DailyUnits(24))) == "normal"
}

test "rare bursts get the negative binomial" {
  expect model_of(List.filled_by(90, day => if day % 30 == 7 { 12 } else { 0 }))
    == "negative_binomial"
}

test "a busy item with a long upper tail gets the negative binomial" {
  expect model_of([20, 22, 25, 19, 24, 21, 28, 23, 20, 31, 22, 26, 58, 21, 24, 40])
    == "negative_binomial"
}

test "rare single sales get Poisson, and never the bell curve" {
  gap = each(5, 10, 50)
  expect model_of(List.filled_by(2000, day => if day % gap == 0 { 1 } else { 0 })) == "poisson"
}

test "independent customers usually get Poisson" {
  var rng = random.new(1), poisson_count = 0
  for _ in 0..40 {
    if model_of(List.filled_by(100, _ => customers(edit rng, 3.0))) == "poisson" {
      poisson_count += 1
    }
  }

  expect poisson_count >= 30
}

test "a few equal days aren't taken as proof that sales never vary" {
  expect model_of(List.filled(each(1, 2, 3), 50)) == "poisson"
}

test "an item that never sold has no demand" {
  expect best_model(List.filled(50, 0)) == Demand { model: :poisson, mean: 0.0, variance: 0.0 }
}

test "any sales get a model under which each of them could happen" (days: List<DailyUnits>) {
  demand = best_model(days) else {
    expect days.is_empty()
    return
  }

  for units in days { expect demand.log_chance_of(units).is_finite() }
}

type DayCount = Int where 1 <= it < 5200 * 7

test "each candidate gets a penalty, however long the history and however odd its days" (
  usual: DailyUnits,
  usual_count: DayCount,
  odd_days: List<DailyUnits>,
) {
  days = List.filled(usual_count, usual) + odd_days
  var frequencies = Map<DailyUnits, Int>()
  for units in days { frequencies.increment(units) }
  for demand in candidates(days) { expect penalty(demand, frequencies, days.size).is_finite() }
}

fn is_considered(model: Model, days: [DailyUnits]) -> Bool {
  candidates(days).any(demand => demand.model == model)
}

// Four days whose mean is `mean`, and whose variance is two thirds of the square of `swing`.
fn swinging(mean: DailyUnits, swing: DailyUnits) -> List<DailyUnits> {
  [mean - swing, mean, mean, mean + swing]
}

test "the bursty model is considered once the variance is more than 1% above the mean" {
  // The variance is 60,000, which is 1.01 times 59,405.9.
  expect is_considered(:negative_binomial, swinging(59_405, 300))
  expect not is_considered(:negative_binomial, swinging(59_406, 300))
}

test "the bell curve is considered once the mean is twice the standard deviation" {
  // The variance is 60,000, and twice its root is 489.9.
  expect is_considered(:normal, swinging(490, 300))
  expect not is_considered(:normal, swinging(489, 300))
  expect is_considered(:normal, [1, 1, 2, 3, 3])
}

test "a long history can show that sales are only a little bursty" {
  // The variance is 1.8% above the mean.
  days = List.filled_by(36_400, day => if day < 4 { 2 } else if day < 304 { 1 } else { 0 })
  expect model_of(days.map(units => DailyUnits(units))) == "negative_binomial"
}

test "four days are the fewest that can get another model than Poisson" {
  expect model_of([0, 0, 900]) == "poisson"
  expect model_of([0, 0, 0, 900]) == "negative_binomial"
  expect best_model([50, 50, 50, 50]) == Demand { model: :normal, mean: 50.0, variance: 1.0 / 12.0 }
}

test "the penalty is the textbook AICc" {
  // Ten days sold one unit each. Its chance is 1/e under the first model and 1/4 under the second.
  ones = Map.of_pairs([(DailyUnits(1), 10)])
  poisson = Demand { model: :poisson, mean: 1.0, variance: 1.0 }
  geometric = Demand { model: :negative_binomial, mean: 1.0, variance: 2.0 }
  expect penalty(poisson, ones, 10).is_near(2.0 + 20.0 + 4.0 / 8.0, 1e-9)
  expect penalty(geometric, ones, 10).is_near(4.0 + 20.0 * F64(4).ln() + 12.0 / 7.0, 1e-9)
}
