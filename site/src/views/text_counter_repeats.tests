// What the counter shows of copies and repeats.
import test_tabs { css }
import ./text_counter_steps {
  counter_with, drop_each, drop_together, numbered, reports, tally, totals,
}

with test_tabs

test "a transcript is counted once, even if it's saved on Windows too, and pasted" {
  tab = counter_with([])
  tab.type("Paste transcripts", "já já\nnei\n")
  drop_together(tab, [("a.txt", "já já\nnei\n".bytes), ("windows.txt", "já já\r\nnei\r\n".bytes)])
  expect tally(tab) == "3 words, 2 forms"
  expect reports(tab) == [
    "Pasted text: left out, since the same text is already counted (3 words)",
    "a.txt: counted",
    "windows.txt: left out, since the same text is already counted (3 words)",
  ]
}

test "a passage that two files share is counted once, however it's set down" {
  second = each(numbered(101, 300), numbered(101, 300).upper_ascii().replace(" ", ",\n"))
  tab = counter_with([("a.txt", numbered(1, 200)), ("b.txt", second)])
  expect tally(tab) == "300 words, 300 forms"
  expect reports(tab)
    == ["a.txt: counted", "b.txt: counted, but 100 words were left out as repeats"]
  tab.click("Use these counts")
  expect tab.value("Once") == "300"
}

test "a repeat of 50 words is left out, and one of 49 is counted" {
  (first, report, counts) = each(
    (151, "b.txt: counted, but 50 words were left out as repeats", ["300", "300", "0"]),
    (152, "b.txt: counted", ["349", "251", "49"]),
  )

  tab = counter_with([("a.txt", numbered(1, 200)), ("b.txt", numbered(first, 300))])
  expect reports(tab)[1] == report
  tab.click("Use these counts")
  for i, field in ["Words in all", "Once", "Twice"] { expect tab.value(field) == counts[i] }
}

test "pasted text loses a passage that it repeats, but only once the earlier one has ended" {
  set_time_limit(120s)
  tab = counter_with([])
  tab.type("Paste transcripts", "{numbered(1, 60)} sko {numbered(1, 60)}")
  expect tally(tab) == "61 words, 61 forms"
  expect reports(tab) == ["Pasted text: counted, but 60 words were left out as repeats"]
  tab.type("Paste transcripts", "já ".repeat(99))
  expect tally(tab) == "99 words, 1 form" and tab.count(css(".counter ul")) == 0
  tab.type("Paste transcripts", "já ".repeat(100))
  expect tally(tab) == "50 words, 1 form"
}

test "pasted text comes after the files, even if it was pasted first" {
  tab = counter_with([])
  tab.paste("Paste transcripts", numbered(101, 300))
  drop_each(tab, [("a.txt", numbered(1, 200))])
  expect tally(tab) == "300 words, 300 forms"
  expect reports(tab)
    == ["Pasted text: counted, but 100 words were left out as repeats", "a.txt: counted"]
}

test "once a file is removed, what the others lost to it counts again" {
  tab = counter_with([
    ("a.txt", numbered(1, 200)), ("b.txt", numbered(101, 300)), ("c.txt", numbered(1, 200)),
  ])
  expect totals(tab) == "2 recordings, 0 words skipped, 300 words left out as copies or repeats"
  expect tally(tab) == "300 words, 300 forms"
  tab.click("Remove a.txt")
  expect reports(tab)
    == ["b.txt: counted", "c.txt: counted, but 100 words were left out as repeats"]
  expect totals(tab) == "2 recordings, 0 words skipped, 100 words left out as copies or repeats"
  expect tally(tab) == "300 words, 300 forms"
}

test "a file of the whole collection is the only recording if it's first, and none if it's last" {
  words = List.filled_by(300, i => "orð{i + 1}")
  whole: List<(Text, Text)> = [("all.txt", words.join(" "))]
  parts = List.filled_by(5, i => ("{i + 1}.txt", words[60 * i..60 * (i + 1)].join(" ")))
  tab = counter_with(whole + parts)
  expect reports(tab)[1..]
    == parts.map(((name, _)) => "{name}: counted, but 60 words were left out as repeats")
  expect totals(tab).starts_with("1 recording,")
  expect tally(tab) == "300 words, 300 forms"
  expect tab.has_text(css("#next-way"), "chooses “By word”")

  tab.click("Remove all.txt")
  drop_each(tab, whole)
  expect reports(tab)[5] == "all.txt: counted, but 300 words were left out as repeats"
  expect totals(tab).starts_with("5 recordings,")
  expect tally(tab) == "300 words, 300 forms"
  expect tab.has_text(css("#next-way"), "chooses “By recording”")
}
