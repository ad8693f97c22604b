import test_tabs { css, open_tab }
import ../steps { enter_counts }

with test_tabs

test "the page opens on an example, with its chance of a new word" {
  tab = open_tab("/")
  expect tab.value("Once") == "32,987"
  expect tab.texts(css("#chance")) == ["6.79%"]
  expect tab.texts(css("#coverage"))
    == ["That's about 1 word in 15. The forms you have cover 93.21% of fresh speech."]
  expect tab.count(css(".hundred-words span")) == 100 and tab.count(css(".hundred-words .new")) == 7
}

test "the chance follows the counts that are typed" {
  tab = open_tab("/")
  enter_counts(tab, 1000, 300, [200, 50, 20])
  expect tab.texts(css("#chance")) == ["20.0%"]
  expect tab.is_visible("Of the next 100 words, about 20 will be new.")
  tab.type("Words in all", "2.000")
  expect tab.texts(css("#chance")) == ["10.0%"]
}

test "the chance is also given as 1 word in so many, up to 1 in 4" {
  tab = open_tab("/")
  enter_counts(tab, 1000, 300, [250, 20, 5])
  expect tab.texts(css("#chance, #coverage"))
    == ["25.0%", "That's about 1 word in 4. The forms you have cover 75% of fresh speech."]
  tab.type("Once", "251")
  expect tab.texts(css("#chance, #coverage"))
    == ["25.1%", "The forms you have cover 74.9% of fresh speech."]
}

test "with no form seen once, there's no chance of a new word, and no goal to compare" {
  tab = open_tab("/")
  enter_counts(tab, 6, 3, [0, 3])
  tab.type("Coverage goal (%)", "")
  expect tab.texts(css("#chance, #coverage strong")) == ["0%", "100%"]
  expect tab.is_visible("Of the next 100 words, fewer than 1 will be new.")
  expect tab.has_text(css(".comparison"), "There are no goals left to compare.")
}
