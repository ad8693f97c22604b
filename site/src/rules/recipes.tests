// Possible counts of every kind, for tests that generate their inputs.
import ./forecast { Forecast }
import ./sample { Counts, Recordings, Sample, max_count }

// In Zipfian text, the forms seen once are a fixed share of all the forms, which sets the taper.
pub type SeenOnce = Int where 1_000 <= it <= 2_000_000
pub type PercentSeenOnce = Int where 20 <= it <= 80

// Generated counts are seldom possible, so tests generate these parts and build samples from them.
pub data Recipe {
  rare: [u32; 10],
  common_forms: u16,
  spare_words: u32,
  seen_once: SeenOnce,
  percent_seen_once: PercentSeenOnce,
  spare_unshared_words: u32,
  spare_recordings: u32,
}

// A test that calls this runs once for each kind of sample.
pub fn Recipe.each_forecast(self) -> Forecast {
  samples = @samples()
  Forecast(samples[each(0..samples.size)])
}

// Every recipe gives all eight kinds, so that none is left to luck.
fn Recipe.samples(self) -> List<Sample> {
  by_word: List<Sample> = [@scattered(), @tapering()]
  [by_word, by_word.map(small => @by_recording(small))].flat_map(pair => pair + pair.map(enlarged))
}

// The same counts, taken to be by recording. A form that's in ten is added, so that there are
// always words enough for five recordings.
fn Recipe.by_recording(self, by_word: Sample) -> Sample {
  var counts = by_word.counts
  spare = if counts.rare[0] > 0 { Int(@spare_unshared_words) } else { 0 }
  counts.rare[9] += 1
  counts.forms += 1
  counts.words += 10 + spare

  unshared_words = counts.rare[0] + spare
  fewest = if counts.common_forms() > 0 { 11 } else { 10 }
  count = min(fewest + Int(@spare_recordings), counts.most_recordings(unshared_words))
  accepted(Counts { ..counts, recordings: Recordings { count, unshared_words } })
}

// Ten counts that have nothing to do with each other.
fn Recipe.scattered(self) -> Sample {
  var counts = Counts { words: 0, forms: 0, rare: [0; 10] }
  for i, count in @rare { counts.rare[i] = Int(count) }
  common = if counts.rare_forms() == 0 { Int(@common_forms) + 1 } else { Int(@common_forms) }
  @with_totals(counts, common)
}

// Counts that follow Zipf's law, as those of speech roughly do.
pub fn Recipe.tapering(self) -> Sample {
  var counts = Counts { words: 0, forms: 0, rare: [0; 10] }
  counts.rare[0] = @seen_once
  for i in 1..10 {
    counts.rare[i] = counts.rare[i - 1] * (100 * i - @percent_seen_once) / (100 * (i + 1))
  }

  @with_totals(counts, @seen_once * 100 / @percent_seen_once - counts.rare_forms())
}

fn Recipe.with_totals(self, counts: Counts, common: Int) -> Sample {
  common_words = if common > 0 { 11 * common + Int(@spare_words) } else { 0 }
  accepted(Counts {
    ..counts,
    words: counts.rare_words() + common_words,
    forms: counts.rare_forms() + common,
  })
}

// The same proportions at a trillion words, or as near as they go without a common form.
pub fn enlarged(small: Sample) -> Sample {
  factor = max_count / small.words()
  var counts = small.counts
  for edit count in counts.rare { count *= factor }
  if edit counts.recordings is some(recordings) { recordings.unshared_words *= factor }
  counts.forms *= factor
  counts.words = if counts.common_forms() > 0 { max_count } else { counts.words * factor }
  accepted(counts)
}

fn accepted(counts: Counts) -> Sample {
  Sample(counts) catch _ { panic("a recipe always gives possible counts") }
}

test "each recipe gives counts that taper, and counts near a trillion words" (recipe: Recipe) {
  samples = recipe.samples()
  for tapering in [samples[1], samples[3]] {
    for i in 1..10 {
      expect tapering.counts.rare[i - 1] >= tapering.counts.rare[i] > 0
    }
  }

  for large in samples[2..4] + samples[6..] { expect large.words() > max_count * 3 / 4 }
  for i, sample in samples { expect (sample.way() is :by_recording) == (i >= 4) }
}
