// The page as a whole. Each card's tests are beside its view.
import test_tabs { css, open_tab }
import ./steps {
  assumption_about_order, assumption_about_recordings, enter_counts, open_example_by_recording,
  shown_counts,
}

with test_tabs

test "the example in README.md goes from counts to a budget as it says" {
  tab = open_tab("/")
  tab.click("Clear")
  tab.type("Words in all", "90,000")
  tab.type("Distinct forms", "15,000")
  expect tab.texts(css("#hours")) == ["That's 10.0 hours at 9,000 words an hour."]
  for i, count in "10,500 1,700 700 400 250 180 130 100 80 65".words().list() {
    tab.type(css("#rare-{i}"), count)
  }

  expect tab.texts(css("#chance, #coverage strong")) == ["11.7%", "88.33%"]
  tab.type("Coverage goal (%)", "90")
  expect tab.texts(css(".goal .badge, .goal dd"))
    == ["Firm estimate", "55,326", "5,946", "7 hours", "532,000 ISK"]
  tab.type("Money to spend", "1,000,000")
  expect tab.texts(css(".grant .badge, .grant dd"))
    == ["Rough estimate", "13 hours", "12,000 ISK", "117,000", "11,753", "91.08%"]
}

// The words and forms come from solving the model's formulas outside this program.
test "the example by recording has its own coverage, curve, budget and assumption" {
  tab = open_example_by_recording()
  expect shown_counts(tab)
    == "486,000 75,371 54 67,442 53,870 9,747 3,730 1,829 1,170 808 593 445 336 300"
  expect tab.has_text(css("#example-note"), "simulated") and tab.value("Coverage goal (%)") == "88"
  expect tab.texts(css("#chance")) == ["13.9%"] and tab.texts(css("#coverage strong")) == ["86.12%"]
  expect tab.texts(css("#readout")) == ["Today: 486,000 words, 75,371 forms and 86.12% coverage."]
  expect tab.count(css(".results .alert")) == 0
  expect tab.texts(css("#verdict .badge")) == ["Firm estimate"]
  expect tab.texts(css(".figures dd")) == ["250,416", "25,715", "28 hours", "2,128,000 ISK"]
  expect tab.has_text(css("#breakdown"), "In the best case, 22 hours")
  expect tab.texts(css("#assumption")) == [assumption_about_recordings]
  expect not tab.screen().contains("no special order")
  tab.type("Coverage goal (%)", "90")
  expect tab.texts(css("#verdict .badge")) == ["Rough estimate"]
  expect tab.texts(css(".figures dd"))[2..] == ["82 hours", "6,232,000 ISK"]
  tab.type("Coverage goal (%)", "92")
  expect tab.texts(css("#verdict .badge")) == ["Too distant to estimate reliably"]
}

test "the page follows the chosen way and names it, with nothing to type again" {
  tab = open_example_by_recording()
  by_recording = tab.texts(css("main"))
  expect tab.texts(css("#way strong, .method h2"))
    == ["By recording:", "How it's worked out, by recording"]
  tab.click("By word")
  expect tab.texts(css("#way strong, .method h2")) == ["By word:", "How it's worked out, by word"]
  expect shown_counts(tab) == "486,000 75,371 44,689 13,229 5,669 2,924 1,811 1,190 835 624 472 392"
  expect tab.texts(css("#coverage strong")) == ["90.8%"]
    and tab.has_text(css("#example-note"), "simulated")
  expect tab.texts(css("#verdict .badge")) == ["Already met"]
  tab.type("Coverage goal (%)", "92")
  expect tab.texts(css("#verdict .badge")) == ["Firm estimate"]
  expect tab.texts(css(".figures dd"))[2] == "15 hours"
  expect tab.texts(css("#assumption")) == [assumption_about_order]
  tab.type("Coverage goal (%)", "88")
  tab.click("By recording")
  expect tab.texts(css("main")) == by_recording
}

test "the page fits a phone, even with the largest figures" {
  tab = open_tab("/")
  tab.resize(360, 740)
  expect not tab.overflows_horizontally(css("html"))
  enter_counts(tab, 1_000_000_000_000, 90_000_000_000, [
    64_000_000_000, 16_000_000_000, 4_000_000_000,
  ])
  tab.type("Cost to record", "100000000")
  expect tab.count(css(".figures dd")) == 4 and not tab.overflows_horizontally(css("html"))
}

test "random use never breaks the page" {
  set_time_limit(120s)
  open_tab("/").run_random_steps(80)
}
