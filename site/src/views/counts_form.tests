import test_tabs { css, open_tab }
import ../rules/budget { Pace }
import ../rules/sample { Count }

with test_tabs

test "an extra zero in the words shows as ten times the hours, and changes no verdict" {
  tab = open_tab("/")
  expect tab.texts(css(".pair + #hours")) == ["That's 54.0 hours at 9,000 words an hour."]
  tab.type("Words in all", "4,860,000")
  expect tab.texts(css("#hours")) == ["That's 540.0 hours at 9,000 words an hour."]
  expect tab.texts(css("#verdict .badge")) == ["Already met"]
}

test "the hours are the words at the pace, to the nearest tenth" (words: Count, pace: Pace) {
  set_time_limit(120s)
  tab = open_tab("/")
  tab.type("Words in all", "{words}")
  tab.type("Words spoken", "{pace}")
  tenths = (F64(10 * words) / F64(pace)).round().to_int_clamped()
  hours = "{(tenths / 10).with_commas()}.{tenths % 10}"
  expect tab.texts(css("#hours")) == ["That's {hours} hours at {pace.with_commas()} words an hour."]
}

test "the hours need the words and the pace, and no other entry" {
  field = each("Words in all", "Words spoken", "Distinct forms", "Once", "Cost to record")
  tab = open_tab("/")
  for unreadable in ["", "12.5"] {
    tab.type(field, unreadable)
    expect tab.count(css("#hours")) == if field is "Words in all" | "Words spoken" { 0 } else { 1 }
  }
}

test "a count of 0 gets no bar, but the smallest other count does" {
  tab = open_tab("/")
  for (typed, bars) in [("0", 0), ("1", 1), ("", 0)] {
    tab.type("Twice", typed)
    expect tab.count(css("#rare-1 + .bar")) == bars and tab.count(css(".bar")) == 9 + bars
  }
}
