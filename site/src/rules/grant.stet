// Works forward from a sum of money to the hours, forms and coverage that it would buy.
import ./budget { Rates }
import ./doubts { doubt_about }
import ./examples { are_left_from_an_example }
import ./extension { extension_to }
import ./forecast { Coverage, Forecast, Words, coverage_never_falls, forms_never_fall }
import ./plan { Goal, Reliability, firm_limit, plan_for, plan_is_smallest }

pub const max_amount = 1_000_000_000_000

pub type Amount = Int where 0 <= it <= max_amount

// The size and the coverage are the whole collection's, and the forms are on top of today's.
pub data Gain { size: Words, forms: Words, coverage: Coverage }

// Nothing is estimated beyond the horizon, so a purchase that passes it only has the gain up to
// there.
pub type Prospect = within_reach(Gain, Reliability) | too_distant(at_horizon: Gain)

pub data Purchase { hours: Int, left_over: Int, words: Int, prospect: Prospect }

pub type Quote = needs_rates | needs_a_price | under_an_hour(hour_cost: Int) | buys(Purchase)

pub fn quote_for(forecast: Forecast, amount: Amount, rates: Rates?) -> Quote {
  claim match rates {
    none => result is :needs_rates
    some(given) => follows_the_rates(result, amount, given)
  }

  claim if result is :buys(purchase) { follows_the_forecast(purchase, forecast) }

  // The hours never cost more than the money.
  claim if result is :buys(purchase) and rates is some(given) {
    purchase.hours * given.recording + purchase.hours * given.transcription <= amount
  }

  // Nobody is told to trust what money buys on the strength of someone else's counts.
  claim if are_left_from_an_example(forecast.sample.counts) and result is :buys(purchase) {
    purchase.prospect is not :within_reach(_, :firm)
  }

  claim never panics except ["deep recursion"]

  known = rates else return :needs_rates
  hour_cost = known.recording + known.transcription
  if hour_cost == 0 { return :needs_a_price }
  if amount < hour_cost { return :under_an_hour(hour_cost) }

  hours = amount / hour_cost
  words = hours * known.words_per_hour
  :buys(Purchase {
    hours,
    left_over: amount - hours * hour_cost,
    words,
    prospect: prospect_of(forecast, words),
  })
}

fn prospect_of(forecast: Forecast, added_words: Int) -> Prospect {
  require added_words > 0

  if added_words > forecast.horizon() - forecast.sample.words() {
    return :too_distant(gain_at(forecast, forecast.horizon()))
  }

  size = forecast.sample.words() + added_words
  :within_reach(gain_at(forecast, size), if size <= firm_limit(forecast) { :firm } else { :rough })
}

fn gain_at(forecast: Forecast, size: Words) -> Gain {
  require forecast.sample.words() <= size <= forecast.horizon()

  Gain {
    size,
    forms: extension_to(forecast, size, none).forms,
    coverage: forecast.coverage_at(size),
  }
}

// These two spell out the sums and the limits, so that they share neither with the code.
spec fn follows_the_rates(quote: Quote, amount: Amount, rates: Rates) -> Bool {
  price = rates.recording + rates.transcription
  match quote {
    :needs_rates => false
    :needs_a_price => price == 0
    :under_an_hour(hour_cost) => hour_cost == price and amount < price
    :buys(purchase) => purchase.hours >= 1
      and purchase.hours * price + purchase.left_over == amount
      and 0 <= purchase.left_over < price
      and purchase.words == purchase.hours * rates.words_per_hour
  }
}

spec fn follows_the_forecast(purchase: Purchase, forecast: Forecast) -> Bool {
  today = forecast.sample.counts
  size = today.words + purchase.words
  gain = gain_shown(purchase)
  has_right_verdict = match purchase.prospect {
    :within_reach(_, reliability) => gain.size == size
      and (reliability is :firm) == (size <= 2 * today.words and doubt_about(forecast) is none)
    :too_distant(_) => gain.size == 4 * today.words < size
  }

  has_right_verdict
    and today.words < gain.size <= 4 * today.words
    and today.forms + gain.forms == forecast.forms_at(gain.size)
    and gain.coverage == forecast.coverage_at(gain.size)
}

spec fn gain_shown(purchase: Purchase) -> Gain {
  match purchase.prospect {
    :within_reach(gain, _) | :too_distant(gain) => gain
  }
}

// Nobody would seem to do better with a smaller grant.
pub proof fn more_money_buys_no_less(
  forecast: Forecast,
  lower: Amount,
  higher: Amount,
  rates: Rates?,
) {
  require lower <= higher
  claim if quote_for(forecast, lower, rates) is :buys(less) {
    quote_for(forecast, higher, rates) is :buys(more)
      and less.hours <= more.hours
      and less.words <= more.words
      and gain_shown(less).forms <= gain_shown(more).forms
      and gain_shown(less).coverage <= gain_shown(more).coverage
  }

  if quote_for(forecast, lower, rates) is :buys(less)
      and quote_for(forecast, higher, rates) is :buys(more) {
    forms_never_fall(forecast, gain_shown(less).size, gain_shown(more).size)
    coverage_never_falls(forecast, gain_shown(less).size, gain_shown(more).size)
  }
}

// Someone who is granted what the goal card asked for is never told that it falls short.
pub proof fn cost_of_goal_reaches_it(forecast: Forecast, goal: Goal, amount: Amount, rates: Rates) {
  require rates.recording + rates.transcription > 0

  spec quote = quote_for(forecast, amount, rates)
  claim match plan_for(forecast, goal) {
    :already_met(_) => if quote is :buys(purchase) { gain_shown(purchase).coverage >= goal }
    :collect(size, _) => if extension_to(forecast, size, rates).budget is some(cost)
        and amount >= cost.total {
      quote is :buys(purchase)
        and purchase.hours >= cost.hours
        and gain_shown(purchase).coverage >= goal
    }
    :too_distant => true
  }

  if quote is :buys(purchase) { plan_is_smallest(forecast, goal, gain_shown(purchase).size) }
}
