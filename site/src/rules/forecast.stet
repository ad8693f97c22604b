// What a collection is expected to look like at other sizes. The model's floats become whole
// numbers here, and are held within what's possible, so that no claim depends on how they round.
import ./model { Model }
import ./sample { Sample, max_count, rare_limit }

// Nothing is estimated beyond this many times today's size.
pub const horizon_multiple = 4

pub type Words = Int where 0 <= it <= horizon_multiple * max_count

// Coverage is the share of fresh speech whose forms are in the collection, in hundredths of a
// percent. It's always rounded down, so that a goal is never called met too soon.
pub const full_coverage = 10_000
pub type Coverage = Int where 0 <= it <= full_coverage

pub type Forecast { pub readonly sample: Sample, pub readonly model: Model }

pub fn Forecast.new(sample: Sample) -> Forecast {
  claim result.sample == sample

  Forecast { sample, model: model.fit(sample.counts.rare) }
}

// The forecast in which coverage rises fastest.
pub fn Forecast.best_case(self) -> Forecast {
  Forecast { sample: @sample, model: @model.best_case(@sample.counts.rare) }
}

pub fn Forecast.horizon(self) -> Words { horizon_multiple * @sample.words() }

pub fn Forecast.coverage_today(self) -> Coverage {
  spec words = @sample.counts.words
  spec covered = words - @sample.counts.rare[0]
  claim result * words <= 10_000 * covered < (result + 1) * words

  full_coverage * (@sample.words() - @sample.seen_once()) / @sample.words()
}

pub fn Forecast.coverage_at(self, words: Words) -> Coverage {
  require words >= @sample.words()
  claim result >= @coverage_today()

  today = @coverage_today()
  if words == @sample.words() or today == full_coverage { return today }
  chance = @sample.chance_of_new() * @model.chance_left(@growth_at(words))
  (F64(full_coverage) * (1.0 - chance)).floor().to_int_clamped(today, full_coverage - 1)
}

pub fn Forecast.forms_at(self, words: Words) -> Words {
  claim if words <= @sample.words() { result <= @sample.forms() }
  claim if words >= @sample.words() { 0 <= result - @sample.forms() <= words - @sample.words() }
  claim result <= words

  (forms, added) = (@sample.forms(), words - @sample.words())
  estimate = @estimate_forms(words).round()
  if added < 0 {
    estimate.to_int_clamped(0, min(forms, words))
  } else {
    estimate.to_int_clamped(forms, forms + added)
  }
}

fn Forecast.growth_at(self, words: Words) -> F64 {
  F64(words - @sample.words()) / F64(@sample.words())
}

fn Forecast.estimate_forms(self, words: Words) -> F64 {
  growth = @growth_at(words)
  if growth < 0.0 { return F64(@sample.forms()) - forms_lost(@sample, -growth) }
  F64(@sample.forms()) + F64(@sample.seen_once()) * @model.discoveries(growth)
}

// Only the common forms' average frequency is known. They're taken to be spread around it by a
// negative binomial with this shape, which came closest on simulated Zipfian text. That choice
// only bends the start of the curve, and has no bearing on a budget.
const common_shape = 0.25

// The forms that would vanish if this share of the words were dropped at random.
fn forms_lost(sample: Sample, dropped: F64) -> F64 {
  counts = sample.counts
  var lost = 0.0
  for i, count in counts.rare { lost += F64(count) * dropped.powi(i + 1) }
  if counts.common_forms() == 0 { return lost }

  common = F64(counts.common_forms())
  surplus = F64(counts.common_words()) / common - F64(rare_limit + 1)
  surplus_dropped = (1.0 + surplus * (1.0 - dropped) / common_shape).pow(-common_shape)
  lost + common * dropped.powi(rare_limit + 1) * surplus_dropped
}
