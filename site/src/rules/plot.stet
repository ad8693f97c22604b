// Places the curve in a square of 100 by 100, so that a position is also a CSS percentage.
import ./curve { Point }

pub data Plot { max_words: F64, max_forms: F64 }

// This leaves room above the curve for labels, and to its right for what's too distant.
pub fn Plot.new(end: Point) -> Plot {
  Plot { max_words: F64(end.words) * 1.2, max_forms: F64(end.forms) * 1.25 }
}

pub fn Plot.x(self, words: Int) -> F64 { 100.0 * F64(words) / @max_words }

pub fn Plot.y(self, forms: Int) -> F64 { 100.0 - 100.0 * F64(forms) / @max_forms }

// The `points` of an SVG polyline or polygon.
pub fn Plot.outline(self, points: [Point]) -> Text {
  points.map(point => "{@x(point.words).to_fixed(2)},{@y(point.forms).to_fixed(2)}").join(" ")
}

// At most six round numbers, from zero to below `limit`.
pub fn ticks(limit: F64) -> List<Int> {
  var unit = 1
  while F64(unit) * 30.0 < limit { unit *= 10 }
  step = [unit, 2 * unit].first_where(size => F64(size) * 6.0 >= limit) else (5 * unit)
  List.filled_by(6, i => i * step).filter(tick => F64(tick) < limit)
}

pub fn tick_label(tick: Int) -> Text {
  for (size, suffix) in [(1e12, "T"), (1e9, "B"), (1e6, "M"), (1e3, "k")] {
    if F64(tick) >= size {
      return (F64(tick) / size).to_fixed(1).replace(".0", "") + suffix
    }
  }

  "{tick}"
}

expect ticks(1.25) == [0, 1]
expect ticks(61.0) == [0, 20, 40, 60]
expect ticks(2.6e6).map(tick_label) == ["0", "500k", "1M", "1.5M", "2M", "2.5M"]
