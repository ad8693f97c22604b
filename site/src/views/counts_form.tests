import test_tabs { css, open_tab }
import ../rules/budget { Pace }
import ../rules/sample { Count }
import ../steps { enter_counts, enter_recordings, open_example_by_recording, shown_counts }

with test_tabs

// Typing the counts.

test "a blank isn't taken for a zero" {
  tab = open_tab("/")
  tab.type("9 times", "")
  tab.type("10 times", " ")
  expect tab.texts(css(".results h2")) == ["2 counts to go"]
}

test "text that isn't a count stays in its field, which is marked" {
  tab = open_tab("/")
  tab.type("Twice", "61.5")
  expect tab.texts(css(".results h2")) == ["A count can't be read"]
  expect tab.value("Twice") == "61.5" and tab.attribute("Twice", "aria-invalid") == "true"
  expect tab.is_visible("Enter a whole number, from 0 to a trillion.")
}

test "the two ways share the totals, and each keeps its other counts, even after a reload" {
  tab = open_tab("/")
  expect tab.is_checked("By word") and not tab.is_visible("Recordings")
  tab.click("By recording")
  expect shown_counts(tab) == "486,000 48,763" and tab.is_visible("12 counts to go")
  enter_recordings(tab, 20, 50_000)
  enter_counts(tab, 500_000, 48_763, [40_000, 5_000])
  tab.reload()
  expect shown_counts(tab) == "500000 48763 20 50000 40000 5000 0 0 0 0 0 0 0 0"
  expect tab.value("1 recording") == "40000" and tab.value("2 recordings") == "5000"
  expect tab.texts(css("#chance")) == ["10.0%"] and tab.count(css(".bar")) == 2
  tab.click("By word")
  expect shown_counts(tab) == "500000 48763 32,987 6,112 2,486 1,391 880 573 492 375 315 243"
  expect tab.texts(css("#chance")) == ["6.60%"]
}

test "a count that can't be read doesn't hold up the other way" {
  tab = open_tab("/")
  tab.click("By recording")
  tab.type(each("Recordings", "Unshared words", "10 recordings"), "1,000,000,000,001")
  expect tab.is_visible("A count can't be read") and tab.count(css("[aria-invalid=true]")) == 1
  tab.click("By word")
  expect tab.texts(css("#chance")) == ["6.79%"] and tab.count(css("[aria-invalid=true]")) == 0
}

// Counts that are refused.

test "impossible counts are refused with the reason, and nothing is estimated" {
  tab = open_tab("/")
  for (words, forms, reason) in [
    (0, 0, "A collection needs at least one word."),
    (100, 300, "A collection of 100 words can't hold 300 distinct forms."),
    (
      1000,
      269,
      "The rare counts add up to 270 forms, but the collection has only 269 distinct forms.",
    ),
    (359, 270, "The rare forms alone take up 360 words, but the collection has only 359 words."),
    (
      361,
      270,
      "The rare counts include every form, yet they explain only 360 words of the collection's 361.",
    ),
    (
      689,
      300,
      "The rare counts leave 30 forms seen 11 times or more. That takes at least 690 words in all, but the collection has only 689 words.",
    ),
  ] {
    enter_counts(tab, words, forms, [200, 50, 20])
    expect tab.texts(css(".no-estimate p")) == [reason]
    expect tab.count(css(".results > *")) == 1
  }

  tab.type("Words in all", "690")
  expect tab.texts(css("#chance")) == ["29.0%"]
}

test "impossible counts by recording are refused with the reason" {
  cases: List<(Int, Int, Int, Int, List<Int>, Text)> = [
    (
      90,
      4,
      9,
      3,
      [3, 2],
      "The rare counts add up to 5 forms, but the collection has only 4 distinct forms.",
    ),
    (
      90,
      4,
      5,
      3,
      [3, 0, 0, 0, 0, 1],
      "No form can be found in 6 recordings, since the collection has only 5.",
    ),
    (
      90,
      6,
      10,
      3,
      [3, 2],
      "The rare counts leave 1 form found in 11 or more recordings, but the collection has only 10.",
    ),
    (90, 5, 7, 91, [3, 2], "A collection of 90 words can't hold 91 unshared words."),
    (
      90,
      5,
      7,
      2,
      [3, 2],
      "Each form that's found in one recording needs an unshared word. That takes 3, but the collection has 2 unshared words.",
    ),
    (
      90,
      3,
      5,
      1,
      [0, 3],
      "No form is found in just one recording, so the collection can't have 1 unshared word.",
    ),
    (
      90,
      6,
      11,
      76,
      [3, 2],
      "The forms found in several recordings take at least 15 words, but the unshared words leave them 14.",
    ),
    (
      90,
      5,
      5,
      89,
      [5],
      "Every form is found in just one recording, so all 90 words must be unshared, and not 89.",
    ),
    (
      90,
      5,
      8,
      9,
      [3, 2],
      "Every recording needs a word, but these counts can fill only 7 of the 8.",
    ),
    (
      90,
      6,
      85,
      9,
      [3, 2],
      "Every recording needs a word, but these counts can fill only 84 of the 85.",
    ),
  ]

  tab = open_tab("/")
  for (words, forms, recordings, unshared_words, rare, reason) in cases {
    enter_recordings(tab, recordings, unshared_words)
    enter_counts(tab, words, forms, rare)
    expect tab.texts(css(".no-estimate p")) == [reason] and tab.count(css(".results > *")) == 1
  }
}

test "five words fill five recordings but not six, and four recordings are too few" {
  tab = open_tab("/")
  enter_recordings(tab, 5, 5)
  enter_counts(tab, 5, 5, [5])
  expect tab.texts(css("#chance")) == ["100%"]
  tab.type("Recordings", "6")
  expect tab.texts(css(".no-estimate p"))
    == ["Every recording needs a word, but these counts can fill only 5 of the 6."]
  tab.type("Recordings", "4")
  expect tab.has_text(css("#recordings-problem"), "It takes 5 or more")
  expect tab.texts(css(".results h2")) == ["Too few recordings"]
}

test "the unshared words have to hold their own forms, and leave room for the others" {
  tab = open_example_by_recording()
  for (typed, is_refused) in [
    ("53,869", true), ("53,870", false), ("395,594", false), ("395,595", true),
  ] {
    tab.type("Unshared words", typed)
    expect tab.is_visible("These counts can't all be true") == is_refused
    expect tab.count(css("#chance")) == if is_refused { 0 } else { 1 }
  }
}

// The bars.

test "each count's bar is in proportion to it" {
  tab = open_tab("/")
  enter_counts(tab, 1000, 300, [200, 50, 20])
  widths = [0, 1, 2].map(i => tab.bounding_box(css("#rare-{i} + .bar")).width)
  expect widths[1].is_near(widths[0] / 4.0, 0.5) and widths[2].is_near(widths[0] / 10.0, 0.5)
}

test "a count of 0 gets no bar, but the smallest other count does" {
  tab = open_tab("/")
  for (typed, bars) in [("0", 0), ("1", 1), ("", 0)] {
    tab.type("Twice", typed)
    expect tab.count(css("#rare-1 + .bar")) == bars and tab.count(css(".bar")) == 9 + bars
  }
}

// The hours under the totals.

test "an extra zero in the words shows as ten times the hours, and changes no verdict" {
  tab = open_tab("/")
  expect tab.texts(css(".pair + #hours")) == ["That's 54.0 hours at 9,000 words an hour."]

  // The example's own ten counts would be doubted under another total.
  tab.type("Once", "33,000")
  tab.type("Words in all", "4,860,000")
  expect tab.texts(css("#hours")) == ["That's 540.0 hours at 9,000 words an hour."]
  expect tab.texts(css("#verdict .badge")) == ["Already met"]
}

test "the hours are the words at the pace, to the nearest tenth" (words: Count, pace: Pace) {
  set_time_limit(120s)
  tab = open_tab("/")
  tab.type("Words in all", "{words}")
  tab.type("Words spoken", "{pace}")
  tenths = (F64(10 * words) / F64(pace)).round().to_int_clamped()
  hours = "{(tenths / 10).with_commas()}.{tenths % 10}"
  expect tab.texts(css("#hours")) == ["That's {hours} hours at {pace.with_commas()} words an hour."]
}

test "the hours need the words and the pace, and no other entry" {
  field = each("Words in all", "Words spoken", "Distinct forms", "Once", "Cost to record")
  tab = open_tab("/")
  for unreadable in ["", "12.5"] {
    tab.type(field, unreadable)
    expect tab.count(css("#hours")) == if field is "Words in all" | "Words spoken" { 0 } else { 1 }
  }
}
