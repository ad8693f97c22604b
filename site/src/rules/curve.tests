import ./examples { archive, interviews_by_recording }
import ./recipes { Recipe }
import ./sample { Counts, Sample }

test "the curve runs from nothing, through today, to four times today's size" {
  points = discovery_curve(Forecast(Sample(archive)))
  expect points[0] == Point { words: 0, forms: 0 }
  expect points[5] == Point { words: 48_600, forms: 9_633 }
  expect points[50] == Point { words: 486_000, forms: 48_763 }
  expect points[100] == Point { words: 972_000, forms: 48_763 + 28_780 }
  expect points[200].words == 1_944_000
}

// These come from solving the model's formulas outside this program.
test "by recording, new forms are forecast from the forms found in one recording" {
  forecast = Forecast(Sample(interviews_by_recording))
  points = discovery_curve(forecast)
  expect [50, 100, 200].map(i => points[i].forms) == [75_371, 122_535, 195_996]
  expect best_case_curve(forecast)[150].forms == 173_965
}

test "a collection of one word has a curve" {
  one = Counts { words: 1, forms: 1, rare: [1, 0, 0, 0, 0, 0, 0, 0, 0, 0] }
  expect discovery_curve(Forecast(Sample(one))).all(point => point.forms == point.words)
}

test "the best case leaves from today, and never goes above the forecast" (recipe: Recipe) {
  forecast = recipe.each_forecast()
  (likely, best) = (discovery_curve(forecast), best_case_curve(forecast))
  expect best.size == 151 and best[0] == likely[50]
  for i, point in best {
    expect point.words == likely[50 + i].words and point.forms <= likely[50 + i].forms
  }
}
