import random
import ./fit
import ./quantities { DailyUnits }

fn fitted(days: [DailyUnits]) -> Demand { fit.best_model(days) else panic("there are days") }

test "the level covers the delivery time and one day more" {
  // A Poisson total with a mean of 10 is above 14 with a chance of 8.3%, and above 15 with 4.9%.
  daily = Demand { model: :poisson, mean: 2.0, variance: 2.0 }
  expect model_level(daily, 4, 1, 5) == 15
  expect model_level(daily, 4, 1, 4.8) == 16
  expect model_level(daily, 4, 1, 8.4) == 14
}

test "a longer wait for the next order needs as much stock as a slower delivery" {
  daily = Demand { model: :poisson, mean: 2.0, variance: 2.0 }
  expect model_level(daily, 1, 4, 5) == 15
  expect model_level(daily, 3, 7, 5) == 28
}

test "the bell curve's level is the textbook mean plus safety stock" {
  // Nine days have a mean of 900 and a standard deviation of 30, and 900 + 1.96 * 30 is 958.8.
  expect model_level(Demand { model: :normal, mean: 100.0, variance: 100.0 }, 8, 1, 2.5) == 959
}

test "an item that never sells needs no stock" {
  expect model_level(fitted([0, 0, 0, 0, 0]), 999, 1, 0.0001) == 0
}

test "the largest sales, lead times and risks all get a level" {
  most = 1_000_000
  daily = fitted(
    each(
      [most],
      [most, most, most, most],
      [most, 0, most, 0],
      List.filled_by(36_400, day => if day == 0 { most } else { 0 }),
      List.filled_by(36_400, day => if day == 0 { 1 } else { 0 }),
    )
  )
  (lead_days, wait) = each((0, 1), (999, 1), (999, 7))
  expect model_level(daily, lead_days, wait, 0.0001) > model_level(daily, lead_days, wait, 99.9999)
}

test "less risk or a slower delivery never lowers the level of a fitted model" (
  first_day: DailyUnits,
  days: List<DailyUnits>,
  lead_days: LeadDays,
  wait: Wait,
  one: Risk,
  other: Risk,
) {
  daily = fitted([first_day] + days)
  (strict, loose) = if one <= other { (one, other) } else { (other, one) }
  level = model_level(daily, lead_days, wait, strict)
  expect level >= model_level(daily, lead_days, wait, loose)
  expect level >= model_level(daily, lead_days / 2, wait, strict)
  expect level >= model_level(daily, lead_days, 1, strict)
}

type UpTo30 = Int where 0 <= it <= 30

// The proofs suppose both of these of the real tails.
test "a fitted model's chances repeat, and never rise with more stock" (
  first_day: UpTo30,
  days: List<UpTo30>,
  lead_days: UpTo30,
  wait: Wait,
  risk: Risk,
) {
  daily = fitted(([first_day] + days).map(units => DailyUnits(units)))
  demand = daily.over(lead_days + wait)
  level = model_level(daily, lead_days, wait, risk)
  chances = List.filled_by(level + 1, stock => shortage_chance(demand, stock))
  expect chances.reversed().is_sorted()
  expect chances.find_where(chance => chance <= risk.units) == level
  for stock, chance in reverse chances { expect shortage_chance(demand, stock) == chance }
}

test "a chance is rounded up, so a level is never a little riskier than was asked" {
  // With no stock, the chance is 1 - 1/e, which is 63.21206%.
  daily = Demand { model: :poisson, mean: 1.0, variance: 1.0 }
  expect model_level(daily, 0, 1, 63.212) == 1
  expect model_level(daily, 0, 1, 63.2121) == 0
}

type Seller = steady | occasional | in_bursts

// None of these sellers follows one of the models exactly.
fn day_of_sales(edit rng: random.Rng, seller: Seller) -> DailyUnits {
  match seller {
    :steady => rng.between(30, 50)
    :occasional => if rng.chance(0.3) { rng.between(1, 2) } else { 0 }
    :in_bursts => if rng.chance(0.08) { rng.between(4, 20) } else { 0 }
  }
}

test "on days that it hasn't seen, a level runs out about as often as was asked" {
  seller = each(Seller.all)
  var rng = random.new(7)
  level = model_level(fitted(List.filled_by(2000, _ => day_of_sales(edit rng, seller))), 9, 1, 5)
  totals =
    List.filled_by(4000, _ => List.filled_by(10, _ => Int(day_of_sales(edit rng, seller))).sum())

  // Exactly 5% would be 200. Levels are whole units, so for a slow seller the level itself may be
  // much safer than was asked, but one unit less shouldn't be.
  expect totals.count(total => total > level) <= 280
  expect totals.count(total => total > level - 1) >= 120
}

test "a search that tries a level where the tail all but vanishes still ends" {
  daily = fitted([639_266, 935_391, 639_266])
  lead_days = each(987, 493)
  expect model_level(daily, lead_days, 1, 0.002) >= model_level(daily, lead_days, 1, 0.0021)
}
