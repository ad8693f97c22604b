// The dialog itself. What it shows of each rule is tested in the other text_counter_*.tests.
import test_tabs { css, wait }
import ../steps { open_example_by_recording, shown_counts }
import ./text_counter_steps {
  counter_with, drop_each, drop_together, elan, reports, skip_box, tally, totals,
}

with test_tabs

const five_files: List<(Text, Text)> = [
  ("1.txt", "já hestur hestur hestur"),
  ("2.txt", "já nei kind"),
  ("3.txt", "já nei hús hús"),
  ("4.txt", "já sko"),
  ("5.txt", "já nei sko bátur"),
]

// Counting texts, and using their counts.

test "pasted text fills in the counts" {
  tab = counter_with([])
  expect tab.is_disabled("Use these counts")
  tab.type("Paste transcripts", "Deyr fé, deyja frændur, deyr sjálfur ið sama.")
  tab.click("Use these counts")
  expect ["Words in all", "Distinct forms", "Once", "Twice", "10 times"].map(
    name => tab.value(name)
  ) == ["8", "7", "6", "1", "0"]
  expect tab.texts(css("#chance")) == ["75.0%"]
    and tab.has_text(css(".results .alert"), "so few forms")
}

test "files add to the pasted text, but not a copy or one that isn't UTF-8" {
  tab = counter_with([])
  said = "já já nei".bytes
  drop_together(tab, [("a.txt", said), ("copy.txt", said), ("latin1.txt", [0x6a, 0xe1, 0x20])])
  tab.type("Paste transcripts", "nei")
  tab.type("Paste transcripts", "nei sko")
  expect tally(tab) == "5 words, 3 forms"
  expect reports(tab) == [
    "a.txt: counted",
    "copy.txt: left out, since the same text is already counted (3 words)",
    "latin1.txt: left out, since it isn't UTF-8 text",
  ]
}

test "five recordings fill in both ways and choose “By recording”, even if one is pasted" {
  is_pasted = each(false, true)
  tab = counter_with(if is_pasted { five_files[..4] } else { five_files })
  if is_pasted { tab.type("Paste transcripts", five_files[4].1) }
  expect tab.has_text(css("#next-way"), "chooses “By recording”")
  tab.click("Use these counts")
  expect shown_counts(tab) == "17 7 5 7 4 1 1 0 1 0 0 0 0 0"
  expect tab.texts(css("#coverage strong")) == ["58.82%"]
  expect tab.has_text(css(".results .alert"), "fewer than 12 recordings")
  tab.click("By word")
  expect shown_counts(tab) == "17 7 2 2 2 0 1 0 0 0 0 0"
  expect tab.texts(css("#coverage strong")) == ["88.23%"]
}

test "a copy, or a file that's only a note, changes no count and is no recording" {
  tab = counter_with(five_files + [("copy.txt", five_files[0].1), ("note.txt", "[hlær]")])
  expect reports(tab)[6] == "note.txt: nothing is left to count after 1 word was skipped"
  expect totals(tab) == "5 recordings, 1 word skipped, 4 words left out as copies or repeats"
  tab.click("Use these counts")
  expect shown_counts(tab) == "17 7 5 7 4 1 1 0 1 0 0 0 0 0"
}

test "a file with no words is counted but is no recording, and points part words" {
  tab = counter_with([("empty.txt", ""), ("marks.txt", "… !")])
  expect reports(tab) == ["empty.txt: counted", "marks.txt: counted"]
  expect totals(tab).starts_with("0 recordings,")
  expect tab.is_disabled("Use these counts")
  tab.paste("Paste transcripts", "t.d. 1.500 kr.")
  expect totals(tab).starts_with("1 recording,")
  expect tally(tab) == "5 words, 5 forms"
}

test "the totals stay in view among many files, even on a small phone" {
  set_time_limit(120s)
  tab = counter_with(List.filled_by(12, i => ("{i}.txt", "w{i}")))
  tab.resize(360, 480)
  for distance in [-2000.0, 2000.0] {
    tab.scroll_by(css("dialog"), 0.0, distance)
    (frame, totals) = (tab.bounding_box(css("dialog")), tab.bounding_box(css("#totals")))
    expect frame.y <= totals.y and totals.y + totals.height <= min(frame.y + frame.height, 480.0)
  }
}

// Removing files.

test "with a fifth file removed, the counter says that it will choose “By word”, and does" {
  tab = open_example_by_recording()
  tab.click("Count a text")
  drop_each(tab, five_files)
  tab.click("Remove 5.txt")
  expect totals(tab).starts_with("4 recordings,")
  expect tab.has_text(css("#next-way"), "chooses “By word”, and blanks the counts by recording")
  tab.click("Use these counts")
  expect shown_counts(tab) == "13 6 2 2 1 1 0 0 0 0 0 0"
  tab.click("By recording")
  expect shown_counts(tab) == "13 6"
}

test "two files may have one name, and each has its own Remove" {
  tab = counter_with([("a.txt", "já nei"), ("a.txt", "hestur kind hús")])
  expect totals(tab).starts_with("2 recordings,")
  expect tally(tab) == "5 words, 5 forms"
  tab.click(css(".counter li:nth-child(2) button"))
  expect totals(tab).starts_with("1 recording,")
  expect tally(tab) == "2 words, 2 forms"
}

test "a removed file can be chosen again, and Escape still asks after a removal" {
  tab = counter_with(five_files[..2])
  tab.click("Remove 1.txt")
  tab.press("escape")
  tab.click("Keep it")
  tab.type(css(".counter [type=file]"), "1.txt")
  expect reports(tab) == ["2.txt: counted", "1.txt: counted"]
}

test "while a long text is counted again, the old counts can't be used, and no press is lost" {
  set_time_limit(120s)
  tab = counter_with([("long.txt", "já" + " ".repeat(slow_bytes))] + five_files)
  tab.click("Remove 1.txt")
  expect tally(tab) == "Counting…" and tab.is_disabled("Use these counts")
  tab.click("Remove 1.txt")
  tab.click(skip_box)
  tab.click("Remove 3.txt")
  drop_each(tab, [("6.txt", "[ær]")])
  wait(1s)
  expect reports(tab).map(line => line.replace(".txt: counted", "")) == ["long", "2", "4", "5", "6"]
  expect tally(tab) == "11 words, 6 forms"
}

// Closing the counter.

test "canceling changes nothing, and the next count starts afresh" {
  tab = counter_with([])
  tab.type("Paste transcripts", "já")
  tab.click("Cancel")
  expect tab.value("Words in all") == "486,000"
  tab.click("Count a text")
  expect tally(tab) == "0 words, 0 forms"
}

test "text from any source outlasts any number of Escapes, until it's discarded on purpose" {
  set_time_limit(120s)
  tab = counter_with([])
  if each(true, false) {
    drop_each(tab, [("a.txt", "já já nei")])
  } else {
    tab.type("Paste transcripts", "já já nei")
  }

  // Every other press answers the question that the one before it raised.
  for _ in 0..5 {
    tab.press("escape")
    expect tally(tab) == "3 words, 2 forms"
  }

  tab.click("Discard")
  expect tab.count(css("#tally")) == 0 and tab.value("Words in all") == "486,000"
  tab.click("Count a text")
  tab.press("escape")
  expect tab.count(css("#tally")) == 0
}

test "Escape asks about pasted XML too, though none of it is counted" {
  tab = counter_with([])
  tab.type("Paste transcripts", elan)
  tab.press("escape")
  tab.click("Keep it")
  expect tab.value("Paste transcripts") == elan
}

test "Escape asks about a text that's all markup, though none of it is counted" {
  tab = counter_with([])
  tab.type("Paste transcripts", "[hlær]")
  tab.press("escape")
  tab.click("Keep it")
  expect tab.value("Paste transcripts") == "[hlær]"
}
