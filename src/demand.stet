// Models of how many units customers want, and the chances that each one gives.
import math { tau }
import ./libm { Libm }

pub table Model     | title: Str {
  poisson           | "Poisson"
  normal            | "bell curve"
  negative_binomial | "bursty"
}

// The demand in some period. Poisson ignores the variance, since its variance is its mean.
pub data Demand { model: Model, mean: F64, variance: F64 }
  where match model {
    :poisson => mean >= 0.0
    :normal => variance > 0.0
    :negative_binomial => variance > mean > 0.0
  }

// Adds up independent days. Under each model, such a total follows the same model.
pub fn Demand.over(self, days: Int) -> Demand {
  require days >= 1

  Demand { model: @model, mean: @mean * F64(days), variance: @variance * F64(days) }
}

// Returns the logarithm of the chance that exactly this many units are wanted.
pub fn Demand.log_chance_of(self, units: Size) -> F64 {
  count = F64(units)
  match @model {
    :poisson if @mean == 0.0 => if units == 0 { 0.0 } else { -F64.infinity() }
    :poisson => count * @mean.ln() - @mean - Libm.lgamma(count + 1.0)
    :normal => @normal_log_chance_of(units)
    :negative_binomial => {
      (shape, success) = @shape_and_success()
      log_ways = Libm.lgamma(count + shape) - Libm.lgamma(shape) - Libm.lgamma(count + 1.0)
      log_ways + shape * success.ln() + count * (-success).log1p()
    }
  }
}

// Returns the chance that more than this many units are wanted.
pub fn Demand.chance_above(self, units: Size) -> F64 {
  match @model {
    :poisson => @poisson_chance_above(units)
    :normal => standard_normal_above(@standard_score(F64(units) + 0.5))
    :negative_binomial => @negative_binomial_chance_above(units)
  }
}

fn standard_normal_above(score: F64) -> F64 { Libm.erfc(score / F64(2).sqrt()) / 2.0 }

// Beyond about 38 standard deviations, the tail is too small for a float. From 30 on, these terms
// of its asymptotic series (DLMF 7.12.1) give it to 11 digits.
fn log_standard_normal_above(score: F64) -> F64 {
  if score < 30.0 { return standard_normal_above(score).ln() }

  square = score * score
  series =
    1.0 - 1.0 / square + 3.0 / square.powi(2) - 15.0 / square.powi(3) + 105.0 / square.powi(4)
  (series / (score * tau.sqrt())).ln() - square / 2.0
}

fn Demand.standard_score(self, amount: F64) -> F64 { (amount - @mean) / @variance.sqrt() }

// The bell curve is rounded to whole units, and all of it below zero counts as zero. That makes its
// chances comparable with those of the count models.
fn Demand.normal_log_chance_of(self, units: Size) -> F64 {
  low = if units == 0 { -F64.infinity() } else { @standard_score(F64(units) - 0.5) }
  high = @standard_score(F64(units) + 0.5)

  // Subtract within the nearer tail, since the difference of two numbers close to 1 would be lost.
  (near, far) = if low > 0.0 { (low, high) } else { (-high, -low) }
  log_near = log_standard_normal_above(near)
  log_near + (-(log_standard_normal_above(far) - log_near).expm1()).ln()
}

// Sums the side that leads away from the mean, where each term is smaller than the last. The terms
// are relative to the first, since the chances themselves can be too small for a float to shrink.
fn Demand.poisson_chance_above(self, units: Size) -> F64 {
  is_upward = F64(units + 1) > @mean
  first = if is_upward { units + 1 } else { units }
  var count = first, term = 1.0, sum = 0.0
  while term > sum * F64.epsilon() {
    sum += term
    term *= if is_upward { @mean / F64(count + 1) } else { F64(count) / @mean }
    count += if is_upward { 1 } else { -1 }
  }

  side = sum * @log_chance_of(first).exp()
  if is_upward { side } else { 1.0 - side }
}

// The textbook parameters of the negative binomial, which are usually called r and p.
fn Demand.shape_and_success(self) -> (F64, F64) {
  (@mean * @mean / (@variance - @mean), @mean / @variance)
}

// A bursty item's tail can be millions of terms long, so it isn't summed. It equals the regularized
// incomplete beta function I(1 - p; units + 1, r), whose leading factor is the chance of units + 1.
fn Demand.negative_binomial_chance_above(self, units: Size) -> F64 {
  (shape, success) = @shape_and_success()
  next = F64(units + 1)
  chance_of_next = @log_chance_of(units + 1).exp()
  if 1.0 - success < (next + 1.0) / (next + shape + 2.0) {
    chance_of_next * beta_fraction(1.0 - success, next, shape)
  } else {
    1.0 - chance_of_next * next / shape * beta_fraction(success, shape, next)
  }
}

// Evaluates the continued fraction for I(x; a, b) (DLMF 8.17.22) by Lentz's method. It converges
// quickly when x is below (a + 1) / (a + b + 2).
fn beta_fraction(x: F64, a: F64, b: F64) -> F64 {
  var value = 1.0, numerator_ratio = 1.0, denominator_ratio = 0.0, m = 0.0
  loop {
    odd_term = -(a + m) * (a + b + m) * x / ((a + 2.0 * m) * (a + 2.0 * m + 1.0))
    m += 1.0
    even_term = m * (b - m) * x / ((a + 2.0 * m - 1.0) * (a + 2.0 * m))

    previous = value
    for term in [odd_term, even_term] {
      numerator_ratio = 1.0 + term / numerator_ratio
      denominator_ratio = 1.0 / (1.0 + term * denominator_ratio)
      value *= numerator_ratio * denominator_ratio
    }

    if not value.is_finite() { panic("the beta function's continued fraction broke down") }
    if (value / previous).is_near(1.0, 1e-13) { return 1.0 / value }
  }
}
