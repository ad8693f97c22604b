// What the whole page shows, and what's passed on, while the counts are in doubt.
import test_tabs { css, open_tab }
import ../steps {
  copy_address, download, enter_counts, enter_recordings, open_example_by_recording,
}

with test_tabs

test "a likely typing slip is pointed out, and nothing is called firm until it's mended" {
  tab = open_tab("/")
  tab.type("Coverage goal (%)", "94")
  tab.type("4 times", "139")
  expect tab.has_text(css(".results .alert"), "Check for a mistyped count")
  expect tab.texts(css("#verdict .badge")) == ["Rough estimate"]
  expect tab.texts(css(".zones span")) == ["Collected", "Rough", "Too distant"]
  tab.type("4 times", "1391")
  expect tab.count(css(".results .alert")) == 0
  expect tab.texts(css("#verdict .badge")) == ["Firm estimate"]
}

test "a first count that has lost its leading digit is pointed out, and isn't called firm" {
  tab = open_tab("/")
  enter_counts(tab, 884_647, 31_534, [4_376, 4_343, 2_292, 1_463, 1_043, 837, 638, 519, 430, 364])
  tab.type("Coverage goal (%)", "99.6")
  expect tab.has_text(css(".results .alert"), "Check the first count for a dropped digit.")
  expect tab.has_text(css(".results .alert"), "a narrow vocabulary")
  expect tab.texts(css("#verdict .badge")) == ["Rough estimate"]
  expect not tab.screen().contains("Firm")
}

test "a goal that only a doubted count meets isn't called met, on the page or in the download" {
  tab = open_tab("/")
  tab.type("Once", "3,298")
  expect tab.texts(css("#verdict .badge")) == ["Seems met, but the counts are in doubt"]
  expect tab.has_text(css("#verdict"), "They put coverage at 99.32% today.")
  expect not tab.has_text(css("#verdict"), "needs no more recording")
  tab.click("Download CSV")
  text = tab.downloads()[0].text()
  expect text.lines()[1] == `95,"Seems met, but the counts are in doubt",0,0,0,0`
}

test "whatever the doubt and the goal, nothing looks sure, and size isn't blamed for it" {
  (field, typed) = each(("Once", "0"), ("Twice", "49"), ("Once", "3298"), ("4 times", "139"))
  tab = open_tab("/")
  sure = css(".badge.success, .badge.primary, .firm")
  expect tab.count(sure) == 5
  tab.type(field, typed)
  for goal in ["50", "93.22", "99.4", "99.99"] {
    tab.type("Coverage goal (%)", goal)
    expect tab.count(sure) == 0
    expect tab.has_text(css("#verdict"), "in doubt") or tab.has_text(css("#verdict"), "Too distant")
  }
}

test "99,998 forms seen once aren't called few, on the page or in the download" {
  tab = open_tab("/")
  enter_counts(tab, 100_000, 99_999, [99_998, 1])
  doubt = "There are so few forms seen twice that luck could move every figure here a long way. Treat them all as rough."
  expect tab.texts(css(".results .alert")) == [doubt]
  expect download(tab).has(["Doubt", doubt])
}

test "with the example's counts, 10 recordings are refused, 11 are doubted and 12 are enough" {
  tab = open_example_by_recording()
  tab.type("Recordings", "10")
  expect tab.has_text(css(".no-estimate"), "2,543 forms found in 11 or more recordings")
  for (recordings, goal, verdict) in [
    ("11", "88", "Rough estimate"),
    ("11", "86", "Seems met, but the counts are in doubt"),
    ("12", "88", "Firm estimate"),
    ("12", "86", "Already met"),
  ] {
    tab.type("Recordings", recordings)
    tab.type("Coverage goal (%)", goal)
    expect tab.texts(css("#verdict .badge")) == [verdict]
    expect tab.has_text(css(".results"), "fewer than 12 recordings") == (recordings == "11")
  }
}

fn doubt_naming(example: Str) -> Text {
  "These ten counts are those of the example “{example}”, but the totals aren't, so every forecast "
    + "is rough. Type your own counts over them."
}

test "the example's counts don't pass for mine behind the other way, however they're passed on" {
  set_time_limit(120s)
  tab = open_tab("/")
  enter_recordings(tab, 54, 67_442)
  enter_counts(tab, 486_000, 75_371, [53_870, 9_747, 3_730, 1_829, 1_170, 808, 593, 445, 336, 300])
  tab.type("Coverage goal (%)", "90")
  expect tab.texts(css(".figures dd"))[2] == "82 hours" and tab.count(css(".results .alert")) == 0

  tab.click("By word")
  tab.type("Money to spend", "76,000")
  colleague = open_tab(copy_address(tab), browser: "colleague")
  doubt = doubt_naming("Interview archive")
  expect tab.texts(css(".results .alert")) == [doubt]
  tab.reload()
  for shown in [tab, colleague] {
    expect shown.texts(css(".results .alert, #coverage strong")) == [doubt, "93.21%"]
    expect shown.texts(css(".goal .badge, .grant .badge"))
      == ["Seems met, but the counts are in doubt", "Rough estimate"]
    rows = download(shown)
    expect shown.value("Once") == "32,987" and rows.has(["Doubt", doubt])
    for sure in ["Already met", "Firm estimate"] {
      expect not shown.screen().contains(sure) and not rows.any(row => row.has(sure))
    }
  }
}

test "an example whose totals are changed is doubted, ahead of too few recordings" {
  tab = open_example_by_recording()
  tab.type("Distinct forms", "78,000")
  doubt = doubt_naming("Interviews by recording")
  expect tab.texts(css(".results .alert, .goal .badge")) == [doubt, "Rough estimate"]
  expect tab.texts(css(".figures dd"))[2] == "28 hours"
  tab.type("Recordings", "11")
  expect tab.texts(css(".results .alert")) == [doubt]
  tab.type("Recordings", "54")
  tab.type("Distinct forms", "75,371")
  expect tab.texts(css(".results .alert, .goal .badge")) == ["Firm estimate"]
}
