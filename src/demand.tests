import math { tau }
import ./quantities { DailyUnits }

fn poisson(mean: F64) -> Demand { Demand { model: :poisson, mean, variance: mean } }

fn bursty(mean: F64, variance: F64) -> Demand {
  Demand { model: :negative_binomial, mean, variance }
}

test "the bell curve's tail matches the printed tables" {
  demand = Demand { model: :normal, mean: 100.5, variance: 100.0 }
  expect demand.chance_above(100) == 0.5
  expect demand.chance_above(110).is_near(0.158655254, 1e-9)
  expect demand.chance_above(130).is_near(0.001349898, 1e-9)
  expect demand.chance_above(80).is_near(0.977249868, 1e-9)
}

test "the bell curve's far chances match those worked out to 50 digits" {
  demand = Demand { model: :normal, mean: 100.0, variance: 1.0 }
  expect demand.log_chance_of(each(70, 130)).is_near(-439.42947460915032, 1e-10)
  expect demand.log_chance_of(each(69, 131)).is_near(-469.46273732291215, 1e-10)
  expect demand.log_chance_of(0).is_near(-4955.6441971594259, 1e-10)
}

test "Poisson's tail matches the printed tables" {
  expect poisson(2.0).chance_above(0).is_near(0.8647, 5e-5)
  expect poisson(2.0).chance_above(4).is_near(0.0527, 5e-5)
  expect poisson(10.0).chance_above(15).is_near(0.0487, 5e-5)
}

test "an item that never sells never runs out" {
  expect poisson(0.0).chance_above(each(0, 1, 1000)) == 0.0
}

test "a negative binomial of shape 1 has a geometric tail, however long" {
  mean = each(0.01, 1.0, 40.0, 1e6)
  units = each(0, 1, 7, 300, 900_000, 5_000_000)
  expected = (mean / (mean + 1.0)).pow(F64(units + 1))
  expect bursty(mean, mean * (mean + 1.0)).chance_above(units).is_near(expected, 1e-7)
}

test "the count models approach the bell curve at a billion units" {
  variance = each(1e9, 1.02e9, 1e11)
  counted = if variance == 1e9 { poisson(1e9) } else { bursty(1e9, variance) }
  curve = Demand { model: :normal, mean: 1e9, variance }
  units = (1e9 + each(-2.0, 0.0, 0.1, 3.0) * variance.sqrt()).to_int(0, 1 << 40)
    else panic("it's about a billion")
  expect counted.chance_above(units).is_near(curve.chance_above(units), 5e-4)
}

type Hundredths = Int where 1 <= it <= 5000
type FewUnits = Int where 0 <= it < 120

// The plain version uses no lgamma: it starts at zero units and goes up by ratios.
test "the count models match a plain sum" (
  mean_part: Hundredths,
  excess_part: Hundredths?,
  units: FewUnits,
) {
  mean = F64(mean_part) / 100.0
  excess = F64(excess_part else 0) / 100.0
  var chance = if excess == 0.0 { (-mean).exp() } else { (1.0 + excess).pow(-mean / excess) }
  var above = 1.0 - chance
  for count in 0..units {
    chance *= (mean + F64(count) * excess) / (F64(count + 1) * (1.0 + excess))
    above -= chance
  }

  demand = if excess == 0.0 { poisson(mean) } else { bursty(mean, mean * (1.0 + excess)) }
  expect demand.log_chance_of(units).exp().is_near(chance, 1e-9)
  expect demand.chance_above(units).is_near(above, 1e-9)
}

test "the bell curve's chances are the steps in its tail" (
  mean: Hundredths,
  variance: Hundredths,
  units: FewUnits,
) {
  demand = Demand { model: :normal, mean: F64(mean) / 100.0, variance: F64(variance) / 100.0 }
  at_least = if units == 0 { 1.0 } else { demand.chance_above(units - 1) }
  expect demand.log_chance_of(units).exp().is_near(at_least - demand.chance_above(units), 1e-12)
}

// A unit's chance is the curve's average height across it, so it's between the heights at its ends.
// Comparing logarithms shows an error in a chance that's too small for a float.
test "the bell curve's chance of a day is between its heights there, however far out" (
  mean: DailyUnits,
  spread: Hundredths,
  units: DailyUnits,
) {
  variance = (F64(spread) / 100.0).powi(2)
  distance = F64((units - mean).abs())
  highest = log_height(max(distance - 0.5, 0.0), variance)
  lowest = log_height(distance + 0.5, variance)

  // The mean and the day are both moved up by one, since zero stands for all that's below it.
  demand = Demand { model: :normal, mean: F64(mean + 1), variance }
  expect lowest <= demand.log_chance_of(units + 1) <= highest
}

fn log_height(distance: F64, variance: F64) -> F64 {
  -(distance * distance / variance + (tau * variance).ln()) / 2.0
}

test "two days' demand is the sum of two independent days" {
  day = each(poisson(3.0), bursty(0.5, 6.0))
  total = each(0, 1, 5, 20)
  var chance = 0.0
  for first in 0..=total {
    chance += (day.log_chance_of(first) + day.log_chance_of(total - first)).exp()
  }

  expect day.over(2).log_chance_of(total).exp().is_near(chance, 1e-12)
}

// About 38 standard deviations out, a chance is so small that scaling it by 0.999 doesn't change
// it.
test "Poisson's tail is quick where its terms are the smallest floats" {
  for hundredths in 3700..3900 by 5 {
    expect poisson(9e8).chance_above(900_000_000 + 300 * hundredths) < 1e-290
    expect poisson(9e8).chance_above(900_000_000 - 300 * hundredths) == 1.0
  }
}
