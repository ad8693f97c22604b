import test_tabs { BrowserTab, css, open_tab }
import ../rules/examples { archive, pilot, shakespeare }
import ../rules/sample { Counts, Sample }
import ../steps { enter_counts, open_example_by_recording }

with test_tabs

// Counts that halve each time give a model whose figures can be worked out by hand.
const halving = Counts {
  words: 1_000_000_000_000,
  forms: 410_000_000_000,
  rare: [
    204_800_000_000, 102_400_000_000, 51_200_000_000, 25_600_000_000, 12_800_000_000, 6_400_000_000,
    3_200_000_000, 1_600_000_000, 800_000_000, 400_000_000,
  ],
}

const one_word = Counts { words: 1, forms: 1, rare: [1, 0, 0, 0, 0, 0, 0, 0, 0, 0] }
const nothing_new = Counts { words: 777, forms: 9, rare: [0, 3, 0, 0, 0, 0, 0, 0, 0, 0] }

// The lines.

fn drawn_points(tab: BrowserTab, line: Str) -> List<Text> {
  points = tab.attribute(css(line), "points") else panic("no such line")
  points.words().list().map(point => "{point}")
}

fn positions(tab: BrowserTab, line: Str) -> List<(F64, F64)> {
  drawn_points(tab, line).map(point => {
    (x, y) = point.cut(',')
    (x.to_float() else panic("x isn't a number"), y?.to_float() else panic("y isn't a number"))
  })
}

// Today is 1 / 4.8 of the way across, and 48,763 / (1.25 * 122,238) of the way up.
test "the two lines run from the origin, meet at today, and end at the horizon" {
  tab = open_tab("/")
  (past, future) = (drawn_points(tab, "svg .past"), drawn_points(tab, "svg .future"))
  expect past.first() == "0.00,100.00" and past.last() == "20.83,68.09"
  expect future.first() == "20.83,68.09" and future.last() == "83.33,20.00"

  // Chao's curve ends at 108,494 forms.
  expect drawn_points(tab, "svg .band")[future.size] == "83.33,28.99"
}

// Today is 75,371 / (1.25 * 195,996) of the way up, and Chao's curve ends at 173,965 forms.
test "the lines follow the chosen way" {
  tab = open_example_by_recording()
  future = drawn_points(tab, "svg .future")
  expect future.first() == "20.83,69.24" and drawn_points(tab, "svg .past").last() == future.first()
  expect drawn_points(tab, "svg .band")[future.size] == "83.33,28.99"
  tab.click("By word")
  expect drawn_points(tab, "svg .future") != future
}

// The plot is 4.8 times as wide as today's words, and a quarter higher than the forecast's end.
test "every point of each line is drawn where it belongs, and no line falls" {
  set_time_limit(120s)
  counts = each(archive, pilot, shakespeare, halving, one_word, nothing_new)
  tab = open_tab("/")
  enter_counts(tab, counts.words, counts.forms, counts.rare.map(count => Int(count)))
  (past, future, band) =
    (positions(tab, "svg .past"), positions(tab, "svg .future"), positions(tab, "svg .band"))
  expect (past.size, future.size, band.size) == (51, 151, 302)
  expect band[..151] == future
  expect past.last() == future.first() and band.last() == future.first()

  likely = Forecast(Sample(counts))
  (width, height) = (4.8 * F64(counts.words), 1.25 * F64(likely.forms_at(4 * counts.words)))
  expect future[0].1.is_near(100.0 - 100.0 * F64(counts.forms) / height, 0.0051)
  for (line, start, forecast) in [
    (past, 0, likely),
    (future, 50, likely),
    (band[151..].reversed(), 50, likely.best_case()),
  ] {
    for i, (x, y) in line {
      words = counts.words * (start + i) / 50
      expect x.is_near(100.0 * F64(words) / width, 0.0051)
      expect y.is_near(100.0 - 100.0 * F64(forecast.forms_at(words)) / height, 0.0051)
      expect i == 0 or (line[i - 1].0 <= x and line[i - 1].1 >= y)
    }
  }
}

test "the smallest and the largest collections are drawn" {
  tab = open_tab("/")
  enter_counts(tab, 1, 1, [1])
  expect tab.texts(css("#readout")) == ["Today: 1 word, 1 form and 0% coverage."]
  enter_counts(tab, 1_000_000_000_000, 1_000_000_000_000, [1_000_000_000_000])
  expect tab.texts(css(".x-tick")) == ["0", "1T", "2T", "3T", "4T"]
}

test "the band is named as the best case" {
  expect open_tab("/").texts(css(".legend .band")) == ["Best case: new forms run out sooner"]
}

// The markers.

fn center(tab: BrowserTab, target: Str) -> (F64, F64) {
  box = tab.bounding_box(target)
  (box.x + box.width / 2.0, box.y + box.height / 2.0)
}

test "the markers and zones can be read off the axes" {
  tab = open_tab("/")
  tab.resize(1366, 1200)
  (left, million) =
    (center(tab, css(".x-tick", text: "0")).0, center(tab, css(".x-tick", text: "1M")).0)
  (bottom, top) =
    (center(tab, css(".y-tick", text: "0")).1, center(tab, css(".y-tick", text: "100k")).1)
  for (marker, words, forms) in [
    (".today", 486_000.0, 48_763.0), (".target", 1_130_726.0, 85_697.0),
  ] {
    (x, y) = center(tab, css(marker))
    expect x.is_near(left + (million - left) * words / 1e6, 1.0)
    expect y.is_near(bottom + (top - bottom) * forms / 1e5, 1.0)
  }

  for (zone, millions) in [("firm", 0.486), ("rough", 0.972), ("distant", 1.944)] {
    expect tab.bounding_box(css(".zones .{zone}")).x
      .is_near(left + (million - left) * millions, 1.0)
  }

  tab.point_at(css(".plot"), (million - left) * 0.972, 100.0)
  expect tab.texts(css("#readout"))
    == ["At 972,000 words: about 77,543 forms and 94.71% coverage, for 54 hours and 4,104,000 ISK."]
  tab.hover(css("h1"))
  expect tab.count(css(".probe")) == 0
}

test "a goal is marked only if it has an estimate" {
  tab = open_tab("/")
  expect tab.texts(css(".marker")) == ["Today", "95% goal"]
  tab.type("Coverage goal (%)", each("90", "99"))
  expect tab.texts(css(".marker")) == ["Today"]
}

// The keyboard.

test "the up and down arrows move along the curve, Ctrl holds it still, and Tab leaves it" {
  tab = open_tab("/")
  tab.press_in(css(".plot"), "up")
  expect tab.texts(css("#readout"))
    == ["At 495,720 words: about 49,420 forms and 93.26% coverage, for 2 hours and 152,000 ISK."]
  for _ in 0..2 { tab.press("down") }
  expect tab.texts(css("#readout")) == ["At 476,280 words: about 48,101 forms."]
  tab.press("ctrl+right")
  expect tab.texts(css("#readout")) == ["At 476,280 words: about 48,101 forms."]
  tab.press("tab")
  expect tab.texts(css("#readout")) == ["Today: 486,000 words, 48,763 forms and 93.21% coverage."]
}

test "Page Up, Page Down, Home and End move along the curve, and stop at its ends" {
  tab = open_tab("/")
  expect tab.texts(css("#readout")) == ["Today: 486,000 words, 48,763 forms and 93.21% coverage."]
  for _ in 0..9 { tab.press_in(css(".plot"), "pagedown") }
  expect tab.texts(css("#readout")) == ["At 48,600 words: about 9,633 forms."]
  for _ in 0..41 { tab.press_in(css(".plot"), "pageup") }
  expect tab.has_text(css("#readout"), "At 1,944,000 words: about 122,238 forms and 95.9% coverage")
  tab.press("home")
  expect tab.has_text(css("#readout"), "At 0 words")
  tab.press("end")
  expect tab.has_text(css("#readout"), "At 1,944,000 words")
}

test "the keyboard reaches every point that's drawn, in both directions" {
  set_time_limit(120s)
  tab = open_tab("/")
  (key, direction, points) = each(("right", 1, 150), ("left", -1, 50))
  for step in 1..=points + 1 {
    tab.press_in(css(".plot"), key)
    words = 486_000 + direction * 9_720 * min(step, points)
    expect tab.has_text(css("#readout"), "At {words.with_commas()} words")
  }
}

// The readout's prices.

// The halving counts add 1.2 times the forms seen once, and leave 0.16 of today's chance.
test "the largest bill is exact, though a float couldn't hold it" {
  tab = open_tab("/")
  enter_counts(tab, halving.words, halving.forms, halving.rare.map(count => Int(count)))
  tab.type("Words spoken", "101")
  tab.type("Cost to record", "99,999,999")
  tab.type("Cost to transcribe", "99,999,998")
  for _ in 0..30 { tab.press_in(css(".plot"), "pageup") }

  // The model is fitted by a search, which gets the forms right to seven digits.
  readout = tab.texts(css("#readout"))[0]
  expect readout.starts_with("At 4,000,000,000,000 words: about 655,760,0")
  expect readout.ends_with(
    "96.72% coverage, for 29,702,970,298 hours and 5,940,593,970,491,089,106 ISK."
  )
}

test "the readout has no price while a rate can't be read" {
  tab = open_tab("/")
  tab.type("Words spoken", "")
  for _ in 0..10 { tab.press_in(css(".plot"), "pageup") }
  expect tab.texts(css("#readout")) == ["At 972,000 words: about 77,543 forms and 94.71% coverage."]
}
