import test_tabs { css, open_tab }
import ../steps { assumption_about_order, enter_counts }

with test_tabs

// The figures.

// The expected figures come from solving the model's formulas outside this program.
test "a goal is turned into words, forms, hours and cost" {
  tab = open_tab("/")
  expect tab.texts(css("#verdict"))
    == ["Rough estimate The collection would be 2.33 times its size, so count again partway."]
  expect tab.texts(css(".figures dt")) == ["More words", "New forms", "Recording", "Cost"]
  expect tab.texts(css(".figures dd")) == ["644,726", "36,934", "72 hours", "5,472,000 ISK"]
  expect tab.texts(css("#breakdown")) == [
    "That's 1,152,000 ISK to record and 4,320,000 ISK to transcribe. "
      + "In the best case, 45 hours and 3,420,000 ISK would do.",
  ]
}

test "the budget follows the pace and the prices" {
  tab = open_tab("/")
  tab.type("Words spoken", "10.000")
  tab.type("Cost to record", "100")
  tab.type("Cost to transcribe", "")
  expect tab.texts(css(".figures dd")) == ["644,726", "36,934"]
  expect tab.is_visible("Enter a whole amount, from 0 to 100,000,000.")
  tab.type("Cost to transcribe", "400")
  tab.type("Currency", "€")
  expect tab.texts(css(".figures dd"))[2..] == ["65 hours", "32,500 €"]
  expect tab.has_text(css("#breakdown"), "That's 6,500 € to record and 26,000 € to transcribe.")
  tab.type("Words spoken", "0")
  expect tab.is_visible("Enter a whole number, from 100 to 100,000.")
}

test "the multiple is rounded up, so that it agrees with the verdict" {
  tab = open_tab("/")
  for (goal, verdict, multiple) in [("94.72", "Rough", "2.01"), ("93.22", "Firm", "1.01")] {
    tab.type("Coverage goal (%)", goal)
    expect tab.has_text(
      css("#verdict"),
      "{verdict} estimate The collection would be {multiple} times",
    )
  }
}

test "a goal that's met needs no recording" {
  tab = open_tab("/")
  tab.type("Coverage goal (%)", "93.21")
  expect tab.texts(css("#verdict .badge")) == ["Already met"] and tab.count(css(".figures")) == 0
  tab.type("Coverage goal (%)", "90")
  expect tab.has_text(css("#verdict"), "The collection covers 93.21% today")
}

test "an unusable goal leaves no old answer behind" {
  tab = open_tab("/")
  tab.type("Coverage goal (%)", each("", "0", "100", "most"))
  expect tab.is_visible("Enter 0.01 to 99.99.") and tab.count(css("#verdict, .figures")) == 0
}

// Goals that are too distant.

test "a distant goal is labeled and has no price, and a nearer one is offered" {
  tab = open_tab("/")
  tab.type("Coverage goal (%)", "99")
  expect tab.texts(css("#verdict")) == ["Too distant to estimate reliably"]
  expect tab.count(css(".figures")) == 0
  expect tab.has_text(
    css("#breakdown"),
    "Even at 4 times its size, the collection is expected to cover only 95.9%.",
  )
  tab.click("Aim for 95.9% instead")
  expect tab.texts(css(".figures dd")) == ["1,452,675", "73,256", "162 hours", "12,312,000 ISK"]
}

test "with no goal in reach, the advice is to collect more" {
  tab = open_tab("/")
  enter_counts(tab, 100_000, 99_999, [99_998, 1])
  expect tab.texts(css("#verdict")) == ["Too distant to estimate reliably"]
  expect not tab.has_text(css(".goal"), "nearer")
  expect tab.has_text(css("#breakdown"), "so collect more and count again.")
}

test "a nearer goal is advised exactly when one can be priced, at any coverage" {
  set_time_limit(120s)
  (once, twice) = each((99_998, 1), (3_000, 1), (3_000, 1_000))
  common = each(0, 10_000)
  tab = open_tab("/")
  enter_counts(tab, once + 2 * twice + 77 * common, once + twice + common, [once, twice])
  tab.type("Coverage goal (%)", "99.99")
  is_any_priced = tab.has_text(css("tbody"), "ISK")
  expect tab.has_text(css(".goal"), "Budget for a nearer goal") == is_any_priced
  expect tab.has_text(css(".goal"), "Aim for") == is_any_priced
  expect tab.has_text(css(".goal"), "collect more") == not is_any_priced
}

// The assumption.

test "a firm estimate says what it assumes" {
  tab = open_tab("/")
  tab.type("Coverage goal (%)", "93.22")
  expect tab.texts(css("#verdict .badge")) == ["Firm estimate"]
  expect tab.texts(css(".goal #assumption")) == [assumption_about_order]
}

test "every answer has the assumption, except the one that gives no estimate" {
  (field, typed, verdict) = each(
    ("Coverage goal (%)", "93", "Already met"),
    ("Words in all", "4,860,000", "Seems met, but the counts are in doubt"),
    ("Once", "3,298", "Seems met, but the counts are in doubt"),
    ("Coverage goal (%)", "94", "Firm estimate"),
    ("Coverage goal (%)", "94.72", "Rough estimate"),
    ("4 times", "139", "Rough estimate"),
    ("Cost to record", "", "Rough estimate"),
    ("Coverage goal (%)", "99", "Too distant to estimate reliably"),
  )

  tab = open_tab("/")
  tab.type(field, typed)
  expect tab.texts(css("#verdict .badge")) == [verdict]
  expect tab.has_text(css(".goal"), assumption_about_order)
    == not verdict.starts_with("Too distant")
}

// The slider.

test "the slider and the field move each other" {
  tab = open_tab("/")
  tab.type("Slide the goal", "9450")
  expect tab.value("Coverage goal (%)") == "94.5"
  expect tab.texts(css("#verdict .badge")) == ["Firm estimate"]
  expect tab.texts(css(".figures dd")) == ["384,999", "23,336", "43 hours", "3,268,000 ISK"]
  tab.type("Coverage goal (%)", "94,05")
  expect tab.value("Slide the goal") == "9405"
}

// Coverage is 93.21% today, 94.71% at twice the size and 95.9% at four times.
test "the slider's colors change where the verdict does" {
  tab = open_tab("/")
  expect tab.texts(css(".goal-slider small")) == ["93.21%", "96.58%"]
  track = tab.bounding_box(css(".track"))
  for (zone, start) in [("rough", 94.71), ("distant", 95.9)] {
    share = (tab.bounding_box(css(".track .{zone}")).x - track.x) / track.width
    expect (93.21 + share * (96.58 - 93.21)).is_near(start, 0.01)
  }
}

test "a screen reader hears the slider's goal, and not what was typed" {
  tab = open_tab("/")
  for (typed, heard) in [("94,5 %", "94.5%"), ("most", "No goal"), ("", "No goal")] {
    tab.type("Coverage goal (%)", typed)
    expect tab.attribute("Slide the goal", "aria-valuetext") == heard
  }
}

test "on a laptop, the card keeps its height as the goal slides" {
  tab = open_tab("/")
  tab.resize(1280, 900)
  height = tab.bounding_box(css(".goal")).height
  for goal in ["9321", "9400", "9650"] {
    tab.type("Slide the goal", goal)
    expect tab.bounding_box(css(".goal")).height.is_near(height, 0.5)
  }
}
