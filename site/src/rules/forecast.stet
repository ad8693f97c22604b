// What a collection is expected to look like at other sizes. The model's floats become whole
// numbers here, and are held within what's possible, so that no claim depends on how they round.
import ./model { Model }
import ./sample { Counts, Sample, max_count, rare_limit }

// Nothing is estimated beyond this many times today's size.
pub const horizon_multiple = 4

pub type Words = Int where 0 <= it <= horizon_multiple * max_count

// Coverage is the share of fresh speech whose forms are in the collection, in hundredths of a
// percent. It's always rounded down, so that a goal is never called met too soon.
pub const full_coverage = 10_000
pub type Coverage = Int where 0 <= it <= full_coverage

pub type Forecast { pub readonly sample: Sample, pub readonly model: Model }

pub fn Forecast.new(sample: Sample) -> Forecast {
  claim result.sample == sample

  Forecast { sample, model: model.fit(sample.counts.rare) }
}

// The forecast in which coverage rises fastest.
pub fn Forecast.best_case(self) -> Forecast {
  claim result.sample == @sample

  Forecast { sample: @sample, model: @model.best_case(@sample.counts.rare) }
}

pub fn Forecast.horizon(self) -> Words { horizon_multiple * @sample.words() }

pub fn Forecast.coverage_today(self) -> Coverage {
  spec words = @sample.counts.words
  spec covered = words - @sample.uncovered_words()
  claim result * words <= 10_000 * covered < (result + 1) * words

  full_coverage * (@sample.words() - @sample.uncovered_words()) / @sample.words()
}

pub fn Forecast.coverage_at(self, words: Words) -> Coverage {
  require @sample.words() <= words <= @horizon()
  claim result >= @coverage_today()
  claim if words == @sample.words() { result == @coverage_today() }

  today = @coverage_today()
  if words == @sample.words() or today == full_coverage { return today }
  @steadied(:coverage, @coverage_ahead(), words)
}

pub proof fn coverage_never_falls(forecast: Forecast, smaller: Words, larger: Words) {
  require forecast.sample.words() <= smaller <= larger <= 4 * forecast.sample.words()
  claim forecast.coverage_at(smaller) <= forecast.coverage_at(larger)

  if smaller > forecast.sample.words() and forecast.coverage_today() < full_coverage {
    steadied_never_falls(forecast, :coverage, forecast.coverage_ahead(), smaller, larger)
  }
}

pub fn Forecast.forms_at(self, words: Words) -> Words {
  require words <= @horizon()
  claim if words <= @sample.words() { result <= @sample.forms() }
  claim if words >= @sample.words() { 0 <= result - @sample.forms() <= words - @sample.words() }
  claim result <= words

  added = words - @sample.words()
  if added < 0 {
    min(@steadied(:forms, @forms_behind(), words), words)
  } else {
    min(@steadied(:forms, @forms_ahead(), words), @sample.forms() + added)
  }
}

pub proof fn forms_never_fall(forecast: Forecast, smaller: Words, larger: Words) {
  require smaller <= larger <= 4 * forecast.sample.words()
  claim forecast.forms_at(smaller) <= forecast.forms_at(larger)

  if larger < forecast.sample.words() {
    steadied_never_falls(forecast, :forms, forecast.forms_behind(), smaller, larger)
  } else if smaller >= forecast.sample.words() {
    steadied_never_falls(forecast, :forms, forecast.forms_ahead(), smaller, larger)
  }
}

type Figure = coverage | forms

// From `first` words to `last`, a figure has to stay between `low` and `high`.
data Span { first: Words, last: Words, low: Words, high: Words } where low <= high

fn Forecast.coverage_ahead(self) -> Span {
  low = @coverage_today()
  Span { first: @sample.words(), last: @horizon(), low, high: max(low, full_coverage - 1) }
}

fn Forecast.forms_behind(self) -> Span {
  Span { first: 0, last: @sample.words(), low: 0, high: @sample.forms() }
}

fn Forecast.forms_ahead(self) -> Span {
  Span { first: @sample.words(), last: @horizon(), low: @sample.forms(), high: @horizon() }
}

// The model's formulas only rise, but their floats could round down from one word to the next. So
// the estimate at the middle of a span is a ceiling for the sizes before it and a floor for those
// after, and so on in each half. Estimates that are already in order aren't changed. The largest
// span takes 42 calls.
fn Forecast.steadied(self, figure: Figure, span: Span, words: Words) -> Words {
  require span.first <= words <= span.last
  decreases span.last - span.first
  claim span.low <= result <= span.high

  middle = (span.first + span.last) / 2
  level = @estimate(figure, middle).clamp(span.low, span.high)
  if words < middle {
    @steadied(figure, Span { ..span, last: middle - 1, high: level }, words)
  } else if words > middle {
    @steadied(figure, Span { ..span, first: middle + 1, low: level }, words)
  } else {
    level
  }
}

proof fn steadied_never_falls(
  forecast: Forecast,
  figure: Figure,
  span: Span,
  smaller: Words,
  larger: Words,
) {
  require span.first <= smaller <= larger <= span.last
  decreases span.last - span.first
  claim forecast.steadied(figure, span, smaller) <= forecast.steadied(figure, span, larger)

  middle = (span.first + span.last) / 2
  level = forecast.estimate(figure, middle).clamp(span.low, span.high)
  if larger < middle {
    before = Span { ..span, last: middle - 1, high: level }
    steadied_never_falls(forecast, figure, before, smaller, larger)
  } else if smaller > middle {
    after = Span { ..span, first: middle + 1, low: level }
    steadied_never_falls(forecast, figure, after, smaller, larger)
  }
}

fn Forecast.estimate(self, figure: Figure, words: Words) -> Int {
  match figure {
    :coverage => @estimate_coverage(words).floor().to_int_clamped()
    :forms => @estimate_forms(words).round().to_int_clamped()
  }
}

fn Forecast.growth_at(self, words: Words) -> F64 {
  F64(words - @sample.words()) / F64(@sample.words())
}

fn Forecast.estimate_coverage(self, words: Words) -> F64 {
  chance = @sample.chance_of_new() * @model.chance_left(@growth_at(words))
  F64(full_coverage) * (1.0 - chance)
}

fn Forecast.estimate_forms(self, words: Words) -> F64 {
  growth = @growth_at(words)
  if growth < 0.0 { return F64(@sample.forms()) - forms_lost(@sample, -growth) }
  F64(@sample.forms()) + F64(@sample.seen_once()) * @model.discoveries(growth)
}

// Only the common forms' average frequency is known. They're taken to be spread around it by a
// negative binomial with this shape, which came closest on simulated Zipfian text. That choice
// only bends the start of the curve, and has no bearing on a budget.
const common_shape = 0.25

// The forms that would vanish if this share of the words, or of the recordings, were dropped at
// random.
fn forms_lost(sample: Sample, dropped: F64) -> F64 {
  counts = sample.counts
  var lost = 0.0
  for i, count in counts.rare { lost += F64(count) * dropped.powi(i + 1) }
  if counts.common_forms() == 0 { return lost }

  common = F64(counts.common_forms())
  surplus = common_average(counts) - F64(rare_limit + 1)
  surplus_dropped = (1.0 + surplus * (1.0 - dropped) / common_shape).pow(-common_shape)
  lost + common * dropped.powi(rare_limit + 1) * surplus_dropped
}

// How often a common form is seen. By recording, the counts only set a limit to that. Within it,
// Zipf's law is taken to hold, so that 11 in k of these forms are in k recordings or more.
fn common_average(counts: Counts) -> F64 {
  common = F64(counts.common_forms())
  recordings = counts.recordings else return F64(counts.common_words()) / common

  least = F64(rare_limit + 1)
  spare_words = counts.words - recordings.unshared_words - counts.fewest_shared_words()
  least + min(least * (F64(recordings.count) / least).ln(), F64(spare_words) / common)
}
