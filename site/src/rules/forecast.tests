import random
import ./collections { true_counts }
import ./curve { discovery_curve }
import ./recipes { Recipe }
import ./sample { Counts }

test "holding an estimate within what's possible only rounds it" (recipe: Recipe, step: u8) {
  forecast = recipe.each_forecast()
  words = forecast.horizon() * Int(step) / 255
  expect F64(forecast.forms_at(words)).is_near(forecast.estimate_forms(words), 0.501)
}

test "the estimates rise by themselves, so neither curve hides a dip" (recipe: Recipe) {
  likely = recipe.each_forecast()
  for forecast in [likely, likely.best_case()] {
    for point in discovery_curve(forecast) {
      expect F64(point.forms) == forecast.estimate_forms(point.words).round()
    }
  }
}

test "keeping coverage from falling only rounds it down" (recipe: Recipe, step: u8) {
  forecast = recipe.each_forecast()
  words = forecast.sample.words() + 3 * forecast.sample.words() * Int(step) / 255
  expect -1e-9 <= forecast.estimate_coverage(words) - F64(forecast.coverage_at(words)) <= 1.0
  expect (forecast.coverage_at(words) == 10_000) == (forecast.sample.seen_once() == 0)
}

test "with no form seen once, nothing new is expected" {
  forecast = Forecast(Sample(Counts { words: 6, forms: 3, rare: [0, 3, 0, 0, 0, 0, 0, 0, 0, 0] }))
  expect forecast.coverage_at(24) == 10_000 and forecast.forms_at(24) == 3
}

// A made-up language, in which each form's probability is known, and so the right answers are.
fn zipf_language(size: Size, exponent: F64) -> List<F64> {
  weights = List.filled_by(size, rank => F64(rank + 10).pow(-exponent))
  total = weights.sum()
  weights.map(weight => weight / total)
}

fn true_forms(language: [F64], words: Int) -> F64 {
  language.sum(p => 1.0 - (-p * F64(words)).exp())
}

fn true_coverage(language: [F64], words: Int) -> F64 {
  10_000.0 * (1.0 - language.sum(p => p * (-p * F64(words)).exp()))
}

fn typical_counts(language: [F64], words: Int) -> Counts {
  var counts = Counts { words, forms: true_forms(language, words).to_int_clamped(), rare: [0; 10] }
  for times in 1..=10 {
    total = language.sum(p => (p * F64(words)).powi(times) * (-p * F64(words)).exp())
    counts.rare[times - 1] = (total / F64(times + 1).gamma()).round().to_int_clamped()
  }

  counts
}

test "forecasts come close to the truth in a Zipfian language" {
  language = zipf_language(100_000, each(1.1, 1.3, 1.6))
  forecast = Forecast(Sample(typical_counts(language, 20_000)))
  for (words, tolerance) in [(10_000, 0.005), (40_000, 0.02), (80_000, 0.07)] {
    expect (F64(forecast.forms_at(words)) / true_forms(language, words)).is_near(1.0, tolerance)
  }

  for words in [40_000, 80_000] {
    (likely, best) = (forecast.coverage_at(words), forecast.best_case().coverage_at(words))
    expect F64(likely) <= true_coverage(language, words) <= F64(best)
  }
}

// Each speaker draws from one Zipfian language, but a third of the time repeats a word of their
// own.
fn simulated_recordings(count: Size) -> List<List<Int>> {
  var rng = random.new(1), collection = List<List<Int>>()
  for _ in 0..count {
    var said = List<Int>()
    for i in 0..300 {
      is_repeat = i > 0 and rng.below(3) == 0
      said.push(
        if is_repeat { said[rng.below(i)] } else { (1e5).pow(rng.float()).to_int_clamped() }
      )
    }

    collection.push(said)
  }

  collection
}

test "by recording, the figures come close to the truth for speakers who repeat themselves" {
  collection = simulated_recordings(140)
  forecast = Forecast(Sample(true_counts(collection[..30]) else panic("there are 30 recordings")))
  fresh = collection[60..].flat_map(recording => recording)
  for (count, tolerance) in [(5, 0.05), (15, 0.05), (30, 0.0), (60, 0.05)] {
    known = Set.of(collection[..count].flat_map(recording => recording))
    expect (F64(forecast.forms_at(300 * count)) / F64(known.size)).is_near(1.0, tolerance)
    if count >= 30 {
      coverage = 10_000 * fresh.count(word => known.has(word)) / fresh.size
      expect (forecast.coverage_at(300 * count) - coverage).abs() <= 200
    }
  }
}
