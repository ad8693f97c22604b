import test_tabs { css, open_tab }

with test_tabs

test "an example brings its counts and a goal, and is named until it's changed" {
  tab = open_tab("/")
  expect tab.has_text(css("#example-note"), "simulated")
  tab.click("Examples")
  tab.click("Shakespeare")
  expect tab.texts(css("#chance")) == ["1.63%"] and tab.value("Slide the goal") == "9900"
  expect tab.texts(css(".figures dd")) == ["1,089,597", "13,584", "122 hours", "9,272,000 ISK"]
  tab.type("Once", "14000")
  expect tab.count(css("#example-note")) == 0
}

test "clearing twice can be undone, and that leaves the prices alone" {
  tab = open_tab("/")
  tab.type("Once", "33000")
  tab.click("Clear")
  tab.click("Clear")
  expect tab.is_visible("12 counts to go")
  tab.type("Currency", "EUR")
  tab.click("Undo")
  expect tab.value("Once") == "33000" and tab.value("Currency") == "EUR"
}

test "Undo asks before it erases counts that were typed afterward" {
  tab = open_tab("/")
  tab.click("Clear")
  tab.type("Words in all", "777")
  tab.click("Undo")
  expect tab.value("Words in all") == "777"
  tab.click("Undo anyway")
  expect tab.value("Words in all") == "486,000"
}
