// Signs that counts are possible, but shouldn't be leaned on.
import ./forecast { Forecast }

pub table Doubt  | advice: Str {
  none_seen_once | "No form appears just once, so nothing new is expected. That's rare in real speech: check that your list wasn't cut off at a lowest frequency."
  too_few        | "There are so few forms seen once or twice that luck could move every figure here a long way. Treat them all as rough."
  uneven         | "The ten counts don't taper as the model expects, so every forecast is rough. Check for a mistyped count, or a transcript that's included twice."
}

// With fewer than this, luck alone moves the ratio of the first two counts by about a sixth.
const enough_forms = 50

pub fn doubt_about(forecast: Forecast) -> Doubt? {
  rare = forecast.sample.counts.rare
  if rare[0] == 0 { return :none_seen_once }
  if min(rare[0], rare[1]) < enough_forms { return :too_few }
  if is_uneven(forecast) { :uneven } else { none }
}

// No language follows the model exactly, so a count may be off by a third, besides what luck
// explains.
fn is_uneven(forecast: Forecast) -> Bool {
  counts = forecast.sample.counts
  for i, share in forecast.model.rare_shares() {
    expected = share * F64(counts.rare_forms())
    allowance = expected / 3.0 + 4.0 * (expected + 1.0).sqrt()
    if (F64(counts.rare[i]) - expected).abs() > allowance { return true }
  }

  false
}
