// The points of the discovery curve, from an empty collection to the horizon.
import ./forecast { Forecast, Words, horizon_multiple }

// The points are evenly spaced, and this one is today's.
pub const today_index = 50
pub const last_index = horizon_multiple * today_index

pub data Point { words: Words, forms: Words }

pub fn discovery_curve(forecast: Forecast) -> List<Point> {
  spec today = forecast.sample.counts
  claim result.size == last_index + 1

  // The curve passes exactly through today's totals, and never falls.
  claim result[today_index].words == today.words and result[today_index].forms == today.forms
  claim every i in 1..result.size {
    result[i - 1].words <= result[i].words and result[i - 1].forms <= result[i].forms
  }

  // It never promises more forms than there are words to hold them.
  claim every point in result {
    point.forms <= point.words and point.forms - today.forms <= max(point.words - today.words, 0)
  }

  var points: List<Point> = [Point { words: 0, forms: 0 }]
  for i in 1..=last_index {
    words = forecast.sample.words() * i / today_index
    points.push(Point { words, forms: max(forecast.forms_at(words), points[i - 1].forms) })
  }

  points
}
