import random

fn model_of(days: [DailyUnits]) -> Str { best_model(days)?.model.name else "none" }

// Counts the customers who come on one day, when each of many has a small chance of coming.
fn customers(edit rng: random.Rng, mean: F64) -> DailyUnits {
  var count = 0
  for _ in 0..500 {
    if rng.chance(mean / 500.0) { count += 1 }
  }

  count
}

test "no days give no model" { expect best_model([]) is none }

test "the mean and the variance are those of the sales" {
  expect best_model([98, 102, 100, 99, 101, 100])
    == Demand { model: :normal, mean: 100.0, variance: 2.0 }
}

test "a steady seller gets the bell curve" {
  expect model_of([40, 42, 39, 41, 38, 40, 43, 37, 40, 41]) == "normal"
  expect model_of(List.filled(30, 5)) == "normal"
}

test "rare bursts get the negative binomial" {
  expect model_of(List.filled_by(90, day => if day % 30 == 7 { 12 } else { 0 }))
    == "negative_binomial"
}

test "a busy item with a long upper tail gets the negative binomial" {
  expect model_of([20, 22, 25, 19, 24, 21, 28, 23, 20, 31, 22, 26, 58, 21, 24, 40])
    == "negative_binomial"
}

test "rare single sales get Poisson, and never the bell curve" {
  gap = each(5, 10, 50)
  expect model_of(List.filled_by(2000, day => if day % gap == 0 { 1 } else { 0 })) == "poisson"
}

test "independent customers usually get Poisson" {
  var rng = random.new(1), poisson_count = 0
  for _ in 0..40 {
    if model_of(List.filled_by(100, _ => customers(edit rng, 3.0))) == "poisson" {
      poisson_count += 1
    }
  }

  expect poisson_count >= 30
}

test "a few equal days aren't taken as proof that sales never vary" {
  expect model_of(List.filled(each(1, 2, 3), 50)) == "poisson"
}

test "an item that never sold has no demand" {
  expect best_model(List.filled(50, 0)) == Demand { model: :poisson, mean: 0.0, variance: 0.0 }
}

test "any sales get a model under which each of them could happen" (days: List<DailyUnits>) {
  demand = best_model(days) else {
    expect days.is_empty()
    return
  }

  for units in days { expect demand.log_chance_of(units).is_finite() }
}
