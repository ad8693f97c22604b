// The points of the discovery curve, from an empty collection to the horizon.
import ./forecast { Forecast, Words, forms_never_fall, horizon_multiple }

// The points are evenly spaced, and this one is today's.
pub const today_index = 50
pub const last_index = horizon_multiple * today_index

pub data Point { words: Words, forms: Words }

pub fn discovery_curve(forecast: Forecast) -> List<Point> {
  spec today = forecast.sample.counts
  claim result.size == last_index + 1

  // The curve passes exactly through today's totals, and never falls.
  claim result[today_index].words == today.words and result[today_index].forms == today.forms
  claim every i in 1..result.size {
    result[i - 1].words <= result[i].words and result[i - 1].forms <= result[i].forms
  }

  // It never promises more forms than there are words to hold them.
  claim every point in result {
    point.forms <= point.words and point.forms - today.forms <= max(point.words - today.words, 0)
  }

  // It runs from nothing to the horizon, and shows the same forecast as the other figures do.
  claim result[0] == Point { words: 0, forms: 0 } and result[last_index].words == 4 * today.words
  claim every i, point in result {
    point.words == today.words * i / 50 and point.forms == forecast.forms_at(point.words)
  }

  claim never panics except ["deep recursion"]

  var points: List<Point> = [point_at(forecast, 0)]
  for i in 1..=last_index {
    words = forecast.sample.words() * i / today_index
    proof forms_never_fall(forecast, points[i - 1].words, words)
    points.push(point_at(forecast, words))
  }

  points
}

pub fn point_at(forecast: Forecast, words: Words) -> Point {
  require words <= forecast.horizon()
  claim result.words == words and result.forms == forecast.forms_at(words)

  Point { words, forms: forecast.forms_at(words) }
}

// A goal's marker is never below a point to its left, or above one to its right.
pub proof fn marker_is_on_curve(forecast: Forecast, words: Words, index: Int) {
  require words <= forecast.horizon(), 0 <= index <= last_index

  spec marker = point_at(forecast, words)
  claim if discovery_curve(forecast) returns points {
    (points[index].words > words or points[index].forms <= marker.forms)
      and (points[index].words < words or points[index].forms >= marker.forms)
  }

  size = forecast.sample.words() * index / today_index
  forms_never_fall(forecast, min(size, words), max(size, words))
}

// The band's other edge, from today to the horizon.
pub fn best_case_curve(forecast: Forecast) -> List<Point> {
  spec today = forecast.sample.counts
  claim result.first() == Point { words: today.words, forms: today.forms }
  claim result.last()?.words == 4 * today.words
  claim every i in 1..result.size {
    result[i - 1].words <= result[i].words and result[i - 1].forms <= result[i].forms
  }

  discovery_curve(forecast.best_case())[today_index..]
}
