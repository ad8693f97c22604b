import ./examples { archive }
import ./recipes { Recipe }
import ./sample { Sample }

test "the table is short, and every row before its last has a price" (recipe: Recipe) {
  forecast = recipe.each_forecast()
  rows = compare(forecast, none, Rates {
    words_per_hour: 100,
    recording: 100_000_000,
    transcription: 100_000_000,
  })

  expect rows.size <= 8
  for i, row in rows { expect i == rows.size - 1 or (row.cost else 0) > 0 }
}

test "without rates, the download has words and forms, and leaves the price blank" {
  text = to_csv(Forecast(Sample(archive)), 9_999, TypedRates { recording: "", currency: " " })
  expect text.starts_with("\u{feff}Coverage")
  expect text.lines()[..9] == [
    "Coverage goal (%),Reliability,More words,New forms,Hours,Cost",
    "93.5,Firm estimate,62574,4155,,",
    "94,Firm estimate,199232,12679,,",
    "94.5,Firm estimate,384999,23336,,",
    "95,Rough estimate,644726,36934,,",
    "95.5,Rough estimate,1020348,54716,,",
    "96,Too distant to estimate reliably,,,,",
    "99.99,Too distant to estimate reliably,,,,",
    "",
  ]

  expect text.lines()[23..] == [
    "Words spoken in an hour,9000",
    "Cost to record an hour,",
    "Cost to transcribe an hour,60000",
  ]
}
