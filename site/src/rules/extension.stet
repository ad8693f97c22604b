// What it takes to grow a collection to some size. The goal card, the money card, the table and the
// curve's readout all get their figures here, so that they can't disagree.
import ./budget { Budget, Rates }
import ./forecast { Forecast, Words, forms_never_fall }

// These are on top of today's words and forms. There's no budget if the rates can't be read.
pub data Extension { words: Words, forms: Words, budget: Budget? }

pub fn extension_to(forecast: Forecast, size: Words, rates: Rates?) -> Extension {
  require forecast.sample.words() <= size <= forecast.horizon()
  spec today = forecast.sample.counts
  claim today.words + result.words == size
  claim today.forms + result.forms == forecast.forms_at(size)

  // Nobody is charged for the words that they already have.
  claim match rates {
    some(known) => result.budget == known.budget_for(result.words)
    none => result.budget is none
  }

  words = size - forecast.sample.words()
  Extension {
    words,
    forms: forecast.forms_at(size) - forecast.sample.forms(),
    budget: rates.map(known => known.budget_for(words)),
  }
}

pub proof fn larger_takes_no_less(
  forecast: Forecast,
  smaller: Words,
  larger: Words,
  rates: Rates?,
) {
  require forecast.sample.words() <= smaller <= larger <= forecast.horizon()

  spec less = extension_to(forecast, smaller, rates)
  spec more = extension_to(forecast, larger, rates)
  claim less.words <= more.words and less.forms <= more.forms
  claim if less.budget is some(cheaper) and more.budget is some(dearer) {
    0 <= cheaper.hours <= dearer.hours and 0 <= cheaper.total <= dearer.total
  }

  forms_never_fall(forecast, smaller, larger)
}
