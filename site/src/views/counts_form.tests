import test_tabs { css, open_tab }

with test_tabs

test "an extra zero in the words shows as ten times the hours, and changes no verdict" {
  tab = open_tab("/")
  expect tab.texts(css(".pair + #hours")) == ["That's 54.0 hours at 9,000 words an hour."]
  tab.type("Words in all", "4,860,000")
  expect tab.texts(css("#hours")) == ["That's 540.0 hours at 9,000 words an hour."]
  expect tab.texts(css("#verdict .badge")) == ["Already met"]
}
