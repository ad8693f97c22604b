// Fisher's negative binomial model of how discoveries slow down, as Efron and Thisted used it in
// "Estimating the number of unseen species" (Biometrika 63, 1976).
//
// A `growth` is the amount of new text as a multiple of today's, so 1 doubles the collection.
import ./sample { RareCounts, rare_limit }

// These are the paper's 1 + α and γ.
pub type Model { shape: F64, scale: F64 }

const min_shape = 0.001
const max_shape = 1000.0
const min_scale = 1e-12

// The chance of a new form after some growth, as a fraction of today's chance.
pub fn Model.chance_left(self, growth: F64) -> F64 { (-@shape * (@scale * growth).log1p()).exp() }

// The forms that some growth turns up, for each form that has been seen once. This is the integral
// of `chance_left`, arranged to stay accurate when the shape is near 1.
pub fn Model.discoveries(self, growth: F64) -> F64 {
  log_growth = (@scale * growth).log1p()
  exponent = (1.0 - @shape) * log_growth
  correction = if exponent == 0.0 { 1.0 } else { exponent.expm1() / exponent }
  log_growth / @scale * correction
}

// The shares of the rare forms that the model expects to have been seen once, twice and so on.
pub fn Model.rare_shares(self) -> List<F64> {
  var weights: List<F64> = [1.0]
  for times in 1..rare_limit {
    weights.push(weights[times - 1] * @scale * (F64(times - 1) + @shape) / F64(times + 1))
  }

  total = weights.sum()
  weights.map(weight => weight / total)
}

// Finds the model under which these counts are likeliest, by a ternary search for its shape.
pub fn fit(rare: RareCounts) -> Model {
  var low = min_shape.ln(), high = max_shape.ln()
  for _ in 0..50 {
    third = (high - low) / 3.0
    lower = fit_scale(rare, (low + third).exp())
    upper = fit_scale(rare, (high - third).exp())
    if lower.log_likelihood(rare) < upper.log_likelihood(rare) {
      low += third
    } else {
      high -= third
    }
  }

  fit_scale(rare, low.exp())
}

// For a given shape, the likeliest scale is the one that gets the rare forms' words right.
fn fit_scale(rare: RareCounts, shape: F64) -> Model {
  counts = rare.map(count => F64(count))
  (forms, words) = (counts.sum(), words_in(counts))
  var low = min_scale, high = 1.0
  for _ in 0..45 {
    scale = (low + high) / 2.0
    if forms * words_in(Model { shape, scale }.rare_shares()) < words {
      low = scale
    } else {
      high = scale
    }
  }

  Model { shape, scale: high }
}

fn words_in(counts: [F64]) -> F64 {
  var total = 0.0
  for i, count in counts { total += F64(i + 1) * count }
  total
}

fn Model.log_likelihood(self, rare: RareCounts) -> F64 {
  var total = 0.0
  for i, share in @rare_shares() { total += F64(rare[i]) * share.ln() }
  total
}

// Discoveries dry up soonest if all the unseen forms are equally likely, as Chao's estimator
// assumes. The chance then falls exponentially, which is this model's limit for a tiny scale. The
// fitted model's own rate is used where that's higher, so that the best case is never the worse
// one.
pub fn Model.best_case(self, rare: RareCounts) -> Model {
  rate = max(2.0 * F64(rare[1]) / F64(max(rare[0], 1)), @shape * @scale)
  Model { shape: rate / min_scale, scale: min_scale }
}
