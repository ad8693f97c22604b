import ./examples { archive, pilot, shakespeare }
import ./recipes { Recipe, enlarged }
import ./sample { Counts, Recordings, Sample }

// Counts that raise no doubt.

test "ordinary collections raise no doubt" {
  expect doubt_about(Forecast(Sample(each(archive, pilot, shakespeare)))) is none
}

test "counts that follow Zipf's law raise no doubt, at any size" (recipe: Recipe) {
  expect doubt_about(Forecast(each(recipe.tapering(), enlarged(recipe.tapering())))) is none
}

// An example's counts under other totals.

test "each example's ten counts are doubted if either total changes, and not once a count does" {
  example = each(Example.all)
  both = example.counts()
  var counts = copy each(both.by_word, both.by_recording else both.by_word)
  expect doubt_about(Forecast(Sample(counts))) is none

  (more_words, more_forms) = each((1, 0), (0, 1), (-1, -1))
  counts.words += more_words
  counts.forms += more_forms
  expect doubt_about(Forecast(Sample(counts))) == :left_from(example)
  counts.rare[each(0..10)] -= 1
  expect doubt_about(Forecast(Sample(counts))) is none
}

test "an example's ten counts are doubted in the other way of counting too" {
  counts = Counts {
    ..pilot,
    words: 20_000,
    recordings: Recordings { count: 11, unshared_words: 4_000 },
  }

  expect doubt_about(Forecast(Sample(counts))) == :left_from(:pilot)
}

// Too few recordings or forms.

test "fewer than 12 recordings is the first doubt, and with 12 the ten counts are judged" {
  cases: List<(Int, Int, Doubt?)> = [
    (0, 60, :none_seen_once),
    (49, 50, :few_once),
    (75, 49, :few_twice),
    (49, 49, :few_of_both),
    (74, 50, :low_first),
    (900, 50, none),
    (600, 300, none),
    (3_000, 1_500, :uneven),
    (75, 50, none),
  ]

  for (in_one, in_two, doubt) in cases {
    for count in [11, 12] {
      counts = Counts {
        words: 90_000,
        forms: 5_000,
        rare: [in_one, in_two, 20, 10, 5, 3, 2, 1, 1, 0],
        recordings: Recordings { count, unshared_words: 2 * in_one },
      }

      found = doubt_about(Forecast(Sample(counts)))
      expect found == if count == 11 { some(Doubt.few_recordings) } else { doubt }
    }
  }
}

test "every doubt about how the counts by recording look speaks of recordings" {
  doubts: List<Doubt> = [
    :few_recordings, :none_seen_once, :few_once, :few_twice, :few_of_both, :low_first, :uneven,
  ]
  for doubt in doubts { expect advice(:by_recording, doubt).contains("recording") }
}

test "fifty forms are enough, and the first count has to be half as large again as the second" {
  cases: List<(Int, Int, Doubt?)> = [
    (0, 60, :none_seen_once),
    (1, 50, :few_once),
    (49, 50, :few_once),
    (49, 60, :few_once),
    (50, 49, :few_twice),
    (200, 49, :few_twice),
    (50, 50, :low_first),
    (74, 50, :low_first),
    (75, 50, none),
    (75, 49, :few_twice),
  ]

  for (once, twice, doubt) in cases {
    counts = Counts { words: 9_000, forms: 400, rare: [once, twice, 20, 10, 5, 3, 2, 1, 1, 0] }
    expect doubt_about(Forecast(Sample(counts))) == doubt
  }
}

test "a count is named as too few exactly when it's under fifty" {
  (once, twice) = (each(1, 49, 50, 99_998), each(0, 1, 49, 50, 99_998))
  counts = Counts {
    words: once + 2 * twice,
    forms: once + twice,
    rare: [once, twice, 0, 0, 0, 0, 0, 0, 0, 0],
  }

  found = doubt_about(Forecast(Sample(counts)))
  for (way, first, second) in [(Way.by_word, "once", "twice"), (:by_recording, " one ", " two ")] {
    said = found.map(doubt => "{advice(way, doubt)}") else ""
    named = said.cut_text("so few").1 else ""
    expect named.contains(first) == (once < 50) and named.contains(second) == (twice < 50)
  }
}

// Counts that don't taper as they should.

// All that a count can become when one of its digits isn't typed.
fn slips(count: Int) -> List<Int> {
  digits = "{count}"
  List.filled_by(digits.size, at => {
    "{digits[..at]}{digits[at + 1..]}".to_int() else panic("the count has only one digit")
  })
}

test "a dropped digit is noticed in any count, whichever digit it is" {
  var counts = each(archive, shakespeare)
  index = each(0..10)
  for slip in slips(counts.rare[index]) {
    counts.rare[index] = slip
    expect doubt_about(Forecast(Sample(counts)))
      == if index == 0 { Doubt.low_first } else { :uneven }
  }
}

test "a dropped digit in the first count is noticed even if the model fits the result" {
  // The pilot gets more words, since it would otherwise be refused outright.
  for (original, slip) in [(shakespeare, 4_376), (Counts { ..pilot, words: 50_000 }, 342)] {
    var counts = copy original
    counts.rare[0] = slip
    forecast = Forecast(Sample(counts))
    expect not is_uneven(forecast) and doubt_about(forecast) == :low_first
  }
}

// The allowances are 0 + 4, 33 + 40 and 3,333 + 400.
test is_far_from {
  4, 0.0          => false
  5, 0.0          => true
  25, 99.0        => true
  26, 99.0        => false
  172, 99.0       => false
  173, 99.0       => true
  6_265, 9_999.0  => true
  6_266, 9_999.0  => false
  13_732, 9_999.0 => false
  13_733, 9_999.0 => true
}

// Each count pulls the fit toward it, so these edges come from refitting outside this program.
test "a count is doubted as soon as it's past its allowance, on either side" {
  for (index, allowed, doubted) in [
    (1, 2_336, 2_335),
    (1, 8_548, 8_549),
    (4, 538, 537),
    (4, 1_642, 1_643),
    (9, 133, 132),
    (9, 620, 621),
  ] {
    var counts = shakespeare
    counts.rare[index] = allowed
    expect doubt_about(Forecast(Sample(counts))) is none
    counts.rare[index] = doubted
    expect doubt_about(Forecast(Sample(counts))) == :uneven
  }
}
