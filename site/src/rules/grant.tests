import ./budget { Pace }
import ./examples { archive, interviews_by_recording, pilot, shakespeare }
import ./plan { nearby_goals }
import ./recipes { Recipe }
import ./sample { Sample }

const first_rates = Rates { words_per_hour: 9_000, recording: 16_000, transcription: 60_000 }

fn bought(forecast: Forecast, amount: Amount, rates: Rates) -> Purchase {
  :buys(purchase) = quote_for(forecast, amount, rates) else panic("nothing was bought")
  purchase
}

fn coverage_shown(purchase: Purchase) -> Coverage {
  match purchase.prospect {
    :within_reach(gain, _) | :too_distant(gain) => gain.coverage
  }
}

// The forms and the coverage come from the model's formulas, worked outside this program.
test "money buys whole hours, and the forms and coverage of their words" {
  expect bought(Forecast(Sample(archive)), 3_000_000, first_rates) == Purchase {
    hours: 39,
    left_over: 36_000,
    words: 351_000,
    prospect: :within_reach(Gain { size: 837_000, forms: 21_453, coverage: 9441 }, :firm),
  }
}

// The archive holds 54 hours.
test "a purchase is firm up to twice today's size, and rough up to four times" {
  forecast = Forecast(Sample(archive))
  at_horizon = Gain { size: 1_944_000, forms: 73_475, coverage: 9590 }
  prospects =
    [54, 55, 162, 163].map(hours => bought(forecast, hours * 76_000, first_rates).prospect)
  expect prospects[0] is :within_reach(_, :firm) and prospects[1] is :within_reach(_, :rough)
  expect prospects[2] == :within_reach(at_horizon, :rough)
  expect prospects[3] == :too_distant(at_horizon)
}

test "nothing is bought without rates, without a price, or for less than an hour's cost" {
  forecast = Forecast(Sample(archive))
  free = Rates { words_per_hour: 9_000, recording: 0, transcription: 0 }
  expect quote_for(forecast, each(0, 3_000_000), none) == :needs_rates
  expect quote_for(forecast, each(0, 3_000_000), free) == :needs_a_price
  expect quote_for(forecast, each(0, 75_999), first_rates) == :under_an_hour(76_000)
  expect bought(forecast, 7, Rates { ..free, recording: 2 }).hours == 3
}

test "the most money at the lowest price and the fastest pace doesn't overflow" (recipe: Recipe) {
  cheapest = Rates { words_per_hour: 100_000, recording: 0, transcription: 1 }
  purchase = bought(recipe.each_forecast(), max_amount, cheapest)
  expect purchase.words == 100_000_000_000_000_000 and purchase.prospect is :too_distant(_)
}

// At most paces, the last hour of the farthest goal runs past four times today's size.
test "a goal's cost buys its hours and reaches it, at any pace" (pace: Pace) {
  forecast = Forecast(Sample(each(archive, pilot, shakespeare, interviews_by_recording)))
  rates = Rates { ..first_rates, words_per_hour: pace }
  for goal in nearby_goals(forecast) + [forecast.coverage_at(forecast.horizon())] {
    :collect(size, _) = plan_for(forecast, goal) else continue
    cost = rates.budget_for(size - forecast.sample.words())
    purchase = bought(forecast, cost.total, rates)
    expect purchase.hours == cost.hours and purchase.left_over == 0
    expect coverage_shown(purchase) >= goal
  }
}
