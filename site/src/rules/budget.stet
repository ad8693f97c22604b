// Turns words into hours of recording, and hours into money.
import ./forecast { Words }

// These limits are far outside any real project's, and keep the largest bill within an Int.
pub const min_pace = 100
pub const max_pace = 100_000
pub const max_price = 100_000_000

pub type Pace = Int where min_pace <= it <= max_pace
pub type Price = Int where 0 <= it <= max_price

// Both prices are for one recorded hour, in whole units of any currency.
pub data Rates { words_per_hour: Pace, recording: Price, transcription: Price }

pub data Budget { hours: Int, recording: Int, transcription: Int, total: Int }

pub fn Rates.budget_for(self, words: Words) -> Budget {
  // The hours are enough for the words, and none of them is spare.
  claim (result.hours - 1) * @words_per_hour < words <= result.hours * @words_per_hour
  claim result.recording == result.hours * @recording
  claim result.transcription == result.hours * @transcription
  claim result.total == result.recording + result.transcription
  claim never panics

  hours = words.ceil_div(@words_per_hour)
  Budget {
    hours,
    recording: hours * @recording,
    transcription: hours * @transcription,
    total: hours * (@recording + @transcription),
  }
}

// How long the words take to say, in tenths of an hour.
pub fn tenths_of_hours(words: Words, pace: Pace) -> Int {
  // It's the nearest tenth, and a tie goes up.
  claim (2 * result - 1) * pace <= 20 * words < (2 * result + 1) * pace

  (20 * words + pace) / (2 * pace)
}

test "an hour that's begun is paid for" {
  rates = Rates { words_per_hour: 9_000, recording: 10, transcription: 70 }
  expect rates.budget_for(0).total == 0
  expect rates.budget_for(9_000).hours == 1
  expect rates.budget_for(9_001)
    == Budget { hours: 2, recording: 20, transcription: 140, total: 160 }
}
