// The pace and prices as they stand in the form.
import json { Json }
import ./budget { Pace, Price, Rates, max_pace, max_price, min_pace }
import ./numbers

// The first prices are only placeholders.
pub data TypedRates {
  words_per_hour: Text = "9,000",
  recording: Text = "16,000",
  transcription: Text = "60,000",
  currency: Text = "ISK",
}

pub TypedRates is Json

pub fn TypedRates.rates(self) -> Rates? {
  Rates {
    words_per_hour: try read_pace(@words_per_hour),
    recording: try read_price(@recording),
    transcription: try read_price(@transcription),
  }
}

pub fn TypedRates.money(self, amount: Int) -> Text {
  "{amount.with_commas()} {@currency.trim()}".trim()
}

pub fn read_pace(typed: Str) -> Pace? { Pace.of(try numbers.read_whole(typed)) }

pub fn read_price(typed: Str) -> Price? { Price.of(try numbers.read_whole(typed)) }

pub fn pace_problem(typed: Str) -> Text? {
  if read_pace(typed) is not none { return none }
  "Enter a whole number, from {min_pace} to {max_pace.with_commas()}."
}

pub fn price_problem(typed: Str) -> Text? {
  if read_price(typed) is not none { return none }
  "Enter a whole amount, from 0 to {max_price.with_commas()}."
}
