import ./examples { interviews, pilot, shakespeare }
import ./sample { Counts, Sample }

test "ordinary collections raise no doubt" {
  expect doubt_about(Forecast(Sample(each(interviews, pilot, shakespeare)))) is none
}

test "a dropped digit is noticed in any count but the first" {
  var counts = shakespeare
  index = each(1..10)
  counts.rare[index] /= 10
  expect doubt_about(Forecast(Sample(counts))) == :uneven
}

test "thin counts are doubted" {
  for (once, twice, doubt) in [
    (0, 60, Doubt.none_seen_once),
    (49, 60, :too_few),
    (200, 49, :too_few),
  ] {
    counts = Counts { words: 9_000, forms: 400, rare: [once, twice, 20, 10, 5, 3, 2, 1, 1, 0] }
    expect doubt_about(Forecast(Sample(counts))) == doubt
  }
}
