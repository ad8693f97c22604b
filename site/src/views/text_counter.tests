import test_tabs { css, open_tab }

with test_tabs

test "pasted text fills in the counts" {
  tab = open_tab("/")
  tab.click("Count a text")
  expect tab.is_disabled("Use these counts")
  tab.type("Paste transcripts", "Deyr fé, deyja frændur, deyr sjálfur ið sama.")
  tab.click("Use these counts")
  expect ["Words in all", "Distinct forms", "Once", "Twice", "10 times"].map(
    name => tab.value(name)
  ) == ["8", "7", "6", "1", "0"]
  expect tab.texts(css("#chance")) == ["75.0%"]
    and tab.has_text(css(".results .alert"), "so few forms")
}

test "files add to the pasted text, but not a copy or one that isn't UTF-8" {
  tab = open_tab("/")
  tab.add_file("a.txt", "text/plain", "já já nei".bytes)
  tab.add_file("copy.txt", "text/plain", "já já nei".bytes)
  tab.add_file("latin1.txt", "text/plain", [0x6a, 0xe1, 0x20])
  tab.click("Count a text")
  tab.drop_files(css(".counter"), ["a.txt", "copy.txt", "latin1.txt"])
  tab.type("Paste transcripts", "nei")
  tab.type("Paste transcripts", "nei sko")
  expect tab.texts(css("#tally")) == ["5 words, 3 forms"]
  expect tab.texts(css(".counter li")) == [
    "a.txt: counted",
    "copy.txt: left out, since the same text is already counted",
    "latin1.txt: left out, since it isn't UTF-8 text",
  ]
}

test "canceling changes nothing, and the next count starts afresh" {
  tab = open_tab("/")
  tab.click("Count a text")
  tab.type("Paste transcripts", "já")
  tab.click("Cancel")
  expect tab.value("Words in all") == "486,000"
  tab.click("Count a text")
  expect tab.texts(css("#tally")) == ["0 words, 0 forms"]
}

test "Escape doesn't throw away a transcript that's being tidied" {
  tab = open_tab("/")
  tab.click("Count a text")
  tab.type("Paste transcripts", "já já nei")
  tab.press("escape")
  expect tab.texts(css("#tally")) == ["3 words, 2 forms"]
}

test "text from any source outlasts any number of Escapes, until it's discarded on purpose" {
  set_time_limit(120s)
  tab = open_tab("/")
  tab.add_file("a.txt", "text/plain", "já já nei".bytes)
  tab.click("Count a text")
  if each(true, false) {
    tab.drop_files(css(".counter"), ["a.txt"])
  } else {
    tab.type("Paste transcripts", "já já nei")
  }

  // Every other press answers the question that the one before it raised.
  for _ in 0..5 {
    tab.press("escape")
    expect tab.texts(css("#tally")) == ["3 words, 2 forms"]
  }

  tab.click("Discard")
  expect tab.count(css("#tally")) == 0 and tab.value("Words in all") == "486,000"
  tab.click("Count a text")
  tab.press("escape")
  expect tab.count(css("#tally")) == 0
}

test "a transcript is counted once, even if it's saved on Windows too, and pasted" {
  tab = open_tab("/")
  tab.add_file("a.txt", "text/plain", "já já\nnei\n".bytes)
  tab.add_file("windows.txt", "text/plain", "já já\r\nnei\r\n".bytes)
  tab.click("Count a text")
  tab.type("Paste transcripts", "já já\nnei\n")
  tab.drop_files(css(".counter"), ["a.txt", "windows.txt"])
  expect tab.texts(css("#tally")) == ["3 words, 2 forms"]
  expect tab.texts(css(".counter li")) == [
    "Pasted text: left out, since the same text is already counted",
    "a.txt: counted",
    "windows.txt: left out, since the same text is already counted",
  ]
}
