// Works forward from a sum of money to the hours, forms and coverage that it would buy.
import ./budget { Rates }
import ./extension { extension_to }
import ./forecast { Coverage, Forecast, Words }
import ./plan { Reliability, firm_limit }

pub const max_amount = 1_000_000_000_000

pub type Amount = Int where 0 <= it <= max_amount

// The size and the coverage are the whole collection's, and the forms are on top of today's.
pub data Gain { size: Words, forms: Words, coverage: Coverage }

// Nothing is estimated beyond the horizon, so a purchase that passes it only has the gain up to
// there.
pub type Prospect = within_reach(Gain, Reliability) | too_distant(at_horizon: Gain)

pub data Purchase { hours: Int, left_over: Int, words: Int, prospect: Prospect }

pub type Quote = needs_rates | needs_a_price | under_an_hour(hour_cost: Int) | buys(Purchase)

pub fn quote_for(forecast: Forecast, amount: Amount, rates: Rates?) -> Quote {
  known = rates else return :needs_rates
  hour_cost = known.recording + known.transcription
  if hour_cost == 0 { return :needs_a_price }
  if amount < hour_cost { return :under_an_hour(hour_cost) }

  hours = amount / hour_cost
  words = hours * known.words_per_hour
  :buys(Purchase {
    hours,
    left_over: amount - hours * hour_cost,
    words,
    prospect: prospect_of(forecast, words),
  })
}

fn prospect_of(forecast: Forecast, added_words: Int) -> Prospect {
  require added_words > 0

  if added_words > forecast.horizon() - forecast.sample.words() {
    return :too_distant(gain_at(forecast, forecast.horizon()))
  }

  size = forecast.sample.words() + added_words
  :within_reach(gain_at(forecast, size), if size <= firm_limit(forecast) { :firm } else { :rough })
}

fn gain_at(forecast: Forecast, size: Words) -> Gain {
  require forecast.sample.words() <= size <= forecast.horizon()

  Gain {
    size,
    forms: extension_to(forecast, size, none).forms,
    coverage: forecast.coverage_at(size),
  }
}
