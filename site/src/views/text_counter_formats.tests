// What the counter shows of files that aren't plain UTF-8 text.
import test_tabs
import ./text_counter_steps {
  counter_with, drop_each, drop_together, elan, reports, skip_box, tally,
}

with test_tabs

test "a file is left out for one broken character" {
  // One is cut short, one is longer than it need be, and one is half of a surrogate pair.
  broken = each<List<u8>>([0xc3], [0xc0, 0xaf], [0xed, 0xa0, 0x80])
  tab = counter_with([])
  drop_together(tab, [("a.txt", concat(["já ", broken]))])
  expect reports(tab) == ["a.txt: left out, since it isn't UTF-8 text"]
}

test "a file's byte order mark changes nothing" {
  tab = counter_with([])
  drop_together(tab, [("a.txt", "\u{feff}0:01 Anna: já nei".bytes), ("b.txt", "já nei".bytes)])
  expect reports(tab) == [
    "a.txt: counted, but 3 words were skipped",
    "b.txt: left out, since the same text is already counted (2 words)",
  ]
}

test "an ELAN file is left out, whether it's dropped or pasted, but a transcriber's tag isn't" {
  report = "left out, since it's XML. Export it as plain text."
  tab = counter_with([("a.eaf", elan)])
  expect tally(tab) == "0 words, 0 forms" and tab.is_disabled("Use these counts")
  tab.type("Paste transcripts", elan)
  expect tally(tab) == "0 words, 0 forms"
  expect reports(tab) == ["Pasted text: {report}", "a.eaf: {report}"]
  tab.type("Paste transcripts", "<hlær> já já nei")
  expect tally(tab) == "4 words, 3 forms"
}

test "RTF, Praat and JSON are left out, dropped or pasted, and the report names the format" {
  (text, format) = each(
    (`{\rtf1\ansi ma\'f0ur}`, "RTF"),
    (`File type = "ooTextFile"`, "a Praat file"),
    (`{ "text": "já" }`, "JSON"),
    (`[ {"text": "já"} ]`, "JSON"),
  )

  report = "left out, since it's {format}. Export it as plain text."
  tab = counter_with([("a", "\u{feff}{text}")])
  tab.paste("Paste transcripts", "\n {text}")
  for _ in 0..2 {
    expect reports(tab) == ["Pasted text: {report}", "a: {report}"]
      and tally(tab) == "0 words, 0 forms"
    tab.click(skip_box)
  }

  tab.press("escape")
  expect tab.is_visible("Keep it")
}

test "a transcript may still begin with a note in brackets" {
  tab = counter_with([("a.txt", "\{hlær} já")])
  expect tally(tab) == "2 words, 2 forms"
  tab.click("Remove a.txt")
  drop_each(tab, [("b.txt", "[hlær] já")])
  expect tally(tab) == "1 word, 1 form"
}
