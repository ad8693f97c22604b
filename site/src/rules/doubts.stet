// Signs that counts are possible, but shouldn't be leaned on.
import ./examples { Example, are_left_from, are_left_from_an_example, example_left_in }
import ./forecast { Forecast }
import ./sample { Way }

pub type Doubt =
  | left_from(Example)
  | few_recordings
  | none_seen_once
  | few_once
  | few_twice
  | few_of_both
  | low_first
  | uneven

pub table advice(way: Way, doubt: Doubt) -> Text {
  _             | :left_from(it)  => "These ten counts are those of the example “{it.title}”, but the totals aren't, so every forecast is rough. Type your own counts over them."
  _             | :few_recordings => "With fewer than 12 recordings, one unusual speaker could move every figure here a long way. Treat them all as rough."
  :by_word      | :none_seen_once => "No form appears just once, so nothing new is expected. That's rare in real speech: check that your list wasn't cut off at a lowest frequency."
  :by_word      | :few_once       => "There are so few forms seen once that luck could move every figure here a long way. Treat them all as rough."
  :by_word      | :few_twice      => "There are so few forms seen twice that luck could move every figure here a long way. Treat them all as rough."
  :by_word      | :few_of_both    => "There are so few forms seen once or twice that luck could move every figure here a long way. Treat them all as rough."
  :by_word      | :low_first      => "Speech usually has far more forms seen once than twice, so every forecast is rough. Check the first count for a dropped digit. If it's right, the cause may be a narrow vocabulary."
  :by_word      | :uneven         => "The ten counts don't taper as the model expects, so every forecast is rough. Check for a mistyped count, or a transcript that's included twice."
  :by_recording | :none_seen_once => "No form is found in just one recording, so nothing new is expected. That's rare in real speech: check that your list wasn't cut off at a lowest frequency."
  :by_recording | :few_once       => "There are so few forms found in one recording that luck could move every figure here a long way. Treat them all as rough."
  :by_recording | :few_twice      => "There are so few forms found in two recordings that luck could move every figure here a long way. Treat them all as rough."
  :by_recording | :few_of_both    => "There are so few forms found in one or two recordings that luck could move every figure here a long way. Treat them all as rough."
  :by_recording | :low_first      => "Speech usually has far more forms found in one recording than in two, so every forecast is rough. Check the first count for a dropped digit. If it's right, the cause may be a narrow vocabulary."
  :by_recording | :uneven         => "The ten counts by recording don't taper as the model expects, so every forecast is rough. Check for a mistyped count, or a recording that's included twice."
}

// What a way of counting takes for granted. Ten counts can't show topics, so this goes with every
// estimate, doubted or not. The download labels it "Warning".
pub table assumption(way: Way) -> Str {
  :by_word      => "This assumes that words come in no special order. Real speakers return to their own topics, so expect less coverage and a higher cost."
  :by_recording => "This assumes that new recordings are like the ones you have. New regions, speakers or topics will cost more."
}

const enough_recordings = 12

// With fewer than this, luck alone moves the ratio of the first two counts by about a sixth.
const enough_forms = 50

pub fn doubt_about(forecast: Forecast) -> Doubt? {
  spec once = forecast.sample.counts.rare[0]
  spec twice = forecast.sample.counts.rare[1]
  spec has_few = forecast.sample.counts.recordings is some(given) and given.count < 12
  spec is_left = are_left_from_an_example(forecast.sample.counts)
  spec is_outranked = is_left or has_few
  claim (result is some(:left_from(_))) == is_left
  claim if result is some(:left_from(example)) { are_left_from(forecast.sample.counts, example) }
  claim (result == :few_recordings) == (has_few and not is_left)
  claim is_outranked or (result == :none_seen_once) == (once == 0)
  claim is_outranked or (result == :few_once) == (0 < once < 50 and twice >= 50)
  claim is_outranked or (result == :few_twice) == (once >= 50 and twice < 50)
  claim is_outranked or (result == :few_of_both) == (0 < once < 50 and twice < 50)
  claim is_outranked
    or (result == :low_first) == (once >= 50 and twice >= 50 and 2 * once < 3 * twice)
  claim (result is none)
    == (not is_outranked and twice >= 50 and 2 * once >= 3 * twice and not is_uneven(forecast))

  if example_left_in(forecast.sample.counts) is some(example) { return :left_from(example) }
  if forecast.sample.counts.recordings is some(recordings)
      and recordings.count < enough_recordings {
    return :few_recordings
  }

  rare = forecast.sample.counts.rare
  if rare[0] == 0 { return :none_seen_once }
  if max(rare[0], rare[1]) < enough_forms { return :few_of_both }
  if rare[0] < enough_forms { return :few_once }
  if rare[1] < enough_forms { return :few_twice }

  // By Zipf's law, the first count is at least twice the second. The model can bend to fit one
  // that's much too low, so `is_uneven` may not notice.
  if 2 * rare[0] < 3 * rare[1] { return :low_first }
  if is_uneven(forecast) { :uneven } else { none }
}

fn is_uneven(forecast: Forecast) -> Bool {
  counts = forecast.sample.counts
  for i, share in forecast.model.rare_shares() {
    if is_far_from(counts.rare[i], share * F64(counts.rare_forms())) { return true }
  }

  false
}

// No language follows the model exactly, so a count may be off by a third, besides what luck
// explains.
fn is_far_from(count: Int, expected: F64) -> Bool {
  allowance = expected / 3.0 + 4.0 * (expected + 1.0).sqrt()
  (F64(count) - expected).abs() > allowance
}
