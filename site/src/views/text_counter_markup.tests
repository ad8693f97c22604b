// What the counter shows of names, time stamps, notes and subtitles.
import test_tabs { css }
import ./text_counter_steps { counter_with, drop_each, numbered, reports, skip_box, tally, totals }

with test_tabs

test "names, time stamps and notes are skipped at first, and count once the box is unticked" {
  tab = counter_with([])
  expect tab.is_checked(skip_box)
  tab.type(
    "Paste transcripts",
    "[00:01:02] ANNA: já já [hlær] nei\n00:01:05,500 Jón: hann sagði: komdu\nJón Þór: já [óskýrt",
  )

  expect tally(tab) == "10 words, 8 forms"
  expect reports(tab) == ["Pasted text: counted, but 10 words were skipped"]
  drop_each(tab, [("said.txt", "já já nei hann sagði komdu jón þór já óskýrt")])
  expect reports(tab)[0]
    == "Pasted text: left out, since the same text is already counted (10 words), and 10 words were skipped"
  tab.click("Remove said.txt")
  tab.click(skip_box)
  expect tally(tab) == "20 words, 15 forms" and tab.count(css(".counter li")) == 0
}

test "markup doesn't hide a repeat, and the box applies to files that are already there" {
  marked = "A: {numbered(1, 30)} [hlær]\nB: {numbered(31, 70)}"
  tab = counter_with([("a.txt", numbered(1, 60)), ("b.txt", marked)])
  for _ in 0..2 {
    expect reports(tab)[1]
      == "b.txt: counted, but 60 words were left out as repeats, and 3 words were skipped"
    expect totals(tab) == "2 recordings, 3 words skipped, 60 words left out as copies or repeats"
    expect tally(tab) == "70 words, 70 forms"
    tab.click(skip_box)
    expect tally(tab) == "133 words, 73 forms"
    tab.click(skip_box)
  }
}

test "a subtitle's number is skipped, but a year that's said on a line of its own isn't" {
  (start, line_end) = each(("", "\n"), ("", "\r\n"), ("\u{feff}", "\r\n"))
  lines: List<Text> = [
    "1", "00:00:01,000 --> 00:00:03,000", "Já, árið", "1944", "",
    "2", "00:00:04,000 --> 00:00:06,000", "nei",
  ]

  tab = counter_with([("a.srt", start + lines.join(line_end))])
  expect totals(tab) == "1 recording, 18 words skipped, 0 words left out as copies or repeats"
  expect tally(tab) == "4 words, 4 forms"
  tab.click(skip_box)
  expect tally(tab).starts_with("22 words")
}

// The words of `numbered`, eight to a cue.
fn subtitles(first: Int, last: Int) -> Text {
  var text = ""
  for cue in 0..(last - first + 1) / 8 {
    (time, from) = ("00:00:{cue.zero_pad(2)}", first + 8 * cue)
    text += "{cue + 1}\n{time},000 --> {time},900\n{numbered(from, from + 7)}\n\n"
  }

  text
}

test "subtitles that are numbered afresh don't hide a repeat" {
  tab = counter_with([("a.srt", subtitles(1, 200)), ("b.srt", subtitles(81, 200))])
  expect totals(tab) == "1 recording, 360 words skipped, 120 words left out as copies or repeats"
  expect tally(tab) == "200 words, 200 forms"
}
