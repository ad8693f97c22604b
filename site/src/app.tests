import test_tabs { css, open_tab }
import ./steps {
  assumption_about_order, assumption_about_recordings, download, enter_counts,
  open_example_by_recording, shown_counts,
}

with test_tabs

test "the page opens on an example, with its chance of a new word" {
  tab = open_tab("/")
  expect tab.value("Once") == "32,987"
  expect tab.texts(css("#chance")) == ["6.79%"]
  expect tab.texts(css("#coverage"))
    == ["That's about 1 word in 15. The forms you have cover 93.21% of fresh speech."]
  expect tab.count(css(".hundred-words span")) == 100 and tab.count(css(".hundred-words .new")) == 7
}

test "the chance follows the counts that are typed" {
  tab = open_tab("/")
  enter_counts(tab, 1000, 300, [200, 50, 20])
  expect tab.texts(css("#chance")) == ["20.0%"]
  expect tab.is_visible("Of the next 100 words, about 20 will be new.")
  tab.type("Words in all", "2.000")
  expect tab.texts(css("#chance")) == ["10.0%"]
}

test "impossible counts are refused with the reason, and nothing is estimated" {
  tab = open_tab("/")
  for (words, forms, reason) in [
    (0, 0, "A collection needs at least one word."),
    (100, 300, "A collection of 100 words can't hold 300 distinct forms."),
    (
      1000,
      269,
      "The rare counts add up to 270 forms, but the collection has only 269 distinct forms.",
    ),
    (359, 270, "The rare forms alone take up 360 words, but the collection has only 359 words."),
    (
      361,
      270,
      "The rare counts include every form, yet they explain only 360 words of the collection's 361.",
    ),
    (
      689,
      300,
      "The rare counts leave 30 forms seen 11 times or more. That takes at least 690 words in all, but the collection has only 689 words.",
    ),
  ] {
    enter_counts(tab, words, forms, [200, 50, 20])
    expect tab.texts(css(".no-estimate p")) == [reason]
    expect tab.count(css(".results > *")) == 1
  }

  tab.type("Words in all", "690")
  expect tab.texts(css("#chance")) == ["29.0%"]
}

test "a blank isn't taken for a zero" {
  tab = open_tab("/")
  tab.type("9 times", "")
  tab.type("10 times", " ")
  expect tab.texts(css(".results h2")) == ["2 counts to go"]
}

test "text that isn't a count stays in its field, which is marked" {
  tab = open_tab("/")
  tab.type("Twice", "61.5")
  expect tab.texts(css(".results h2")) == ["A count can't be read"]
  expect tab.value("Twice") == "61.5" and tab.attribute("Twice", "aria-invalid") == "true"
  expect tab.is_visible("Enter a whole number, from 0 to a trillion.")
}

test "a likely typing slip is pointed out, and nothing is called firm until it's mended" {
  tab = open_tab("/")
  tab.type("Coverage goal (%)", "94")
  tab.type("4 times", "139")
  expect tab.has_text(css(".results .alert"), "Check for a mistyped count")
  expect tab.texts(css("#verdict .badge")) == ["Rough estimate"]
  expect tab.texts(css(".zones span")) == ["Collected", "Rough", "Too distant"]
  tab.type("4 times", "1391")
  expect tab.count(css(".results .alert")) == 0
  expect tab.texts(css("#verdict .badge")) == ["Firm estimate"]
}

test "a first count that has lost its leading digit is pointed out, and isn't called firm" {
  tab = open_tab("/")
  enter_counts(tab, 884_647, 31_534, [4_376, 4_343, 2_292, 1_463, 1_043, 837, 638, 519, 430, 364])
  tab.type("Coverage goal (%)", "99.6")
  expect tab.has_text(css(".results .alert"), "Check the first count for a dropped digit.")
  expect tab.has_text(css(".results .alert"), "a narrow vocabulary")
  expect tab.texts(css("#verdict .badge")) == ["Rough estimate"]
  expect not tab.screen().contains("Firm")
}

test "a half-filled form survives a reload, and shows in a second tab" {
  tab = open_tab("/")
  tab.type("Coverage goal (%)", "94")
  tab.type("Twice", "")
  tab.type("Cost to record", "0")
  tab.reload()
  expect tab.is_visible("1 count to go")
  open_tab("/").type("Twice", "6112")
  expect tab.texts(css(".figures dd"))[2..] == ["23 hours", "1,380,000 ISK"]
}

test "the page works when nothing can be saved" {
  tab = open_tab("/")
  tab.set_storage_full(true)
  enter_counts(tab, 1000, 300, [200, 50, 20])
  expect tab.texts(css("#chance")) == ["20.0%"]
}

test "the page fits a phone, even with the largest figures" {
  tab = open_tab("/")
  tab.resize(360, 740)
  expect not tab.overflows_horizontally(css("html"))
  enter_counts(tab, 1_000_000_000_000, 90_000_000_000, [
    64_000_000_000, 16_000_000_000, 4_000_000_000,
  ])
  tab.type("Cost to record", "100000000")
  expect tab.count(css(".figures dd")) == 4 and not tab.overflows_horizontally(css("html"))
}

test "random use never breaks the page" {
  set_time_limit(120s)
  open_tab("/").run_random_steps(80)
}

test "each count's bar is in proportion to it" {
  tab = open_tab("/")
  enter_counts(tab, 1000, 300, [200, 50, 20])
  widths = [0, 1, 2].map(i => tab.bounding_box(css("#rare-{i} + .bar")).width)
  expect widths[1].is_near(widths[0] / 4.0, 0.5) and widths[2].is_near(widths[0] / 10.0, 0.5)
}

test "a goal that only a doubted count meets isn't called met, on the page or in the download" {
  tab = open_tab("/")
  tab.type("Once", "3,298")
  expect tab.texts(css("#verdict .badge")) == ["Seems met, but the counts are in doubt"]
  expect tab.has_text(css("#verdict"), "They put coverage at 99.32% today.")
  expect not tab.has_text(css("#verdict"), "needs no more recording")
  tab.click("Download CSV")
  text = tab.downloads()[0].text()
  expect text.lines()[1] == `95,"Seems met, but the counts are in doubt",0,0,0,0`
}

test "whatever the doubt and the goal, nothing looks sure, and size isn't blamed for it" {
  (field, typed) = each(("Once", "0"), ("Twice", "49"), ("Once", "3298"), ("4 times", "139"))
  tab = open_tab("/")
  sure = css(".badge.success, .badge.primary, .firm")
  expect tab.count(sure) == 5
  tab.type(field, typed)
  for goal in ["50", "93.22", "99.4", "99.99"] {
    tab.type("Coverage goal (%)", goal)
    expect tab.count(sure) == 0
    expect tab.has_text(css("#verdict"), "in doubt") or tab.has_text(css("#verdict"), "Too distant")
  }
}

test "99,998 forms seen once aren't called few, on the page or in the download" {
  tab = open_tab("/")
  enter_counts(tab, 100_000, 99_999, [99_998, 1])
  doubt = "There are so few forms seen twice that luck could move every figure here a long way. Treat them all as rough."
  expect tab.texts(css(".results .alert")) == [doubt]
  expect download(tab).has(["Doubt", doubt])
}

// The words and forms come from solving the model's formulas outside this program.
test "the example by recording has its own coverage, curve, budget and assumption" {
  tab = open_example_by_recording()
  expect shown_counts(tab)
    == "486,000 75,371 54 67,442 53,870 9,747 3,730 1,829 1,170 808 593 445 336 300"
  expect tab.has_text(css("#example-note"), "simulated") and tab.value("Coverage goal (%)") == "88"
  expect tab.texts(css("#chance")) == ["13.9%"] and tab.texts(css("#coverage strong")) == ["86.12%"]
  expect tab.texts(css("#readout")) == ["Today: 486,000 words, 75,371 forms and 86.12% coverage."]
  expect tab.count(css(".results .alert")) == 0
  expect tab.texts(css("#verdict .badge")) == ["Firm estimate"]
  expect tab.texts(css(".figures dd")) == ["250,416", "25,715", "28 hours", "2,128,000 ISK"]
  expect tab.has_text(css("#breakdown"), "In the best case, 22 hours")
  expect tab.texts(css("#assumption")) == [assumption_about_recordings]
  expect not tab.screen().contains("no special order")
  tab.type("Coverage goal (%)", "90")
  expect tab.texts(css("#verdict .badge")) == ["Rough estimate"]
  expect tab.texts(css(".figures dd"))[2..] == ["82 hours", "6,232,000 ISK"]
  tab.type("Coverage goal (%)", "92")
  expect tab.texts(css("#verdict .badge")) == ["Too distant to estimate reliably"]
}

test "the page follows the chosen way and names it, with nothing to type again" {
  tab = open_example_by_recording()
  by_recording = tab.texts(css("main"))
  expect tab.texts(css("#way strong, .method h2"))
    == ["By recording:", "How it's worked out, by recording"]
  tab.click("By word")
  expect tab.texts(css("#way strong, .method h2")) == ["By word:", "How it's worked out, by word"]
  expect shown_counts(tab) == "486,000 75,371 44,689 13,229 5,669 2,924 1,811 1,190 835 624 472 392"
  expect tab.texts(css("#coverage strong")) == ["90.8%"]
    and tab.has_text(css("#example-note"), "simulated")
  expect tab.texts(css("#verdict .badge")) == ["Already met"]
  tab.type("Coverage goal (%)", "92")
  expect tab.texts(css("#verdict .badge")) == ["Firm estimate"]
  expect tab.texts(css(".figures dd"))[2] == "15 hours"
  expect tab.texts(css("#assumption")) == [assumption_about_order]
  tab.type("Coverage goal (%)", "88")
  tab.click("By recording")
  expect tab.texts(css("main")) == by_recording
}

test "the unshared words have to hold their own forms, and leave room for the others" {
  tab = open_example_by_recording()
  for (typed, is_refused) in [
    ("53,869", true), ("53,870", false), ("395,594", false), ("395,595", true),
  ] {
    tab.type("Unshared words", typed)
    expect tab.is_visible("These counts can't all be true") == is_refused
    expect tab.count(css("#chance")) == if is_refused { 0 } else { 1 }
  }
}

test "with the example's counts, 10 recordings are refused, 11 are doubted and 12 are enough" {
  tab = open_example_by_recording()
  tab.type("Recordings", "10")
  expect tab.has_text(css(".no-estimate"), "2,543 forms found in 11 or more recordings")
  for (recordings, goal, verdict) in [
    ("11", "88", "Rough estimate"),
    ("11", "86", "Seems met, but the counts are in doubt"),
    ("12", "88", "Firm estimate"),
    ("12", "86", "Already met"),
  ] {
    tab.type("Recordings", recordings)
    tab.type("Coverage goal (%)", goal)
    expect tab.texts(css("#verdict .badge")) == [verdict]
    expect tab.has_text(css(".results"), "fewer than 12 recordings") == (recordings == "11")
  }
}
