import test_tabs { BrowserTab, css, open_tab, wait }
import ../rules/counter/simulated_speech { draft_of, interview, transcript }
import ../steps { open_example_by_recording, shown_counts }

with test_tabs

test "pasted text fills in the counts" {
  tab = open_tab("/")
  tab.click("Count a text")
  expect tab.is_disabled("Use these counts")
  tab.type("Paste transcripts", "Deyr fé, deyja frændur, deyr sjálfur ið sama.")
  tab.click("Use these counts")
  expect ["Words in all", "Distinct forms", "Once", "Twice", "10 times"].map(
    name => tab.value(name)
  ) == ["8", "7", "6", "1", "0"]
  expect tab.texts(css("#chance")) == ["75.0%"]
    and tab.has_text(css(".results .alert"), "so few forms")
}

test "files add to the pasted text, but not a copy or one that isn't UTF-8" {
  tab = open_tab("/")
  tab.add_file("a.txt", "text/plain", "já já nei".bytes)
  tab.add_file("copy.txt", "text/plain", "já já nei".bytes)
  tab.add_file("latin1.txt", "text/plain", [0x6a, 0xe1, 0x20])
  tab.click("Count a text")
  tab.drop_files(css(".counter"), ["a.txt", "copy.txt", "latin1.txt"])
  tab.type("Paste transcripts", "nei")
  tab.type("Paste transcripts", "nei sko")
  expect tab.texts(css("#tally")) == ["5 words, 3 forms"]
  expect tab.texts(css(".counter li span")) == [
    "a.txt: counted",
    "copy.txt: left out, since the same text is already counted (3 words)",
    "latin1.txt: left out, since it isn't UTF-8 text",
  ]
}

test "a file is left out for one broken character" {
  // One is cut short, one is longer than it need be, and one is half of a surrogate pair.
  broken = each<List<u8>>([0xc3], [0xc0, 0xaf], [0xed, 0xa0, 0x80])
  tab = open_tab("/")
  tab.add_file("a.txt", "text/plain", concat(["já ", broken]))
  tab.click("Count a text")
  tab.drop_files(css(".counter"), ["a.txt"])
  expect tab.texts(css(".counter li span")) == ["a.txt: left out, since it isn't UTF-8 text"]
}

test "a file's byte order mark changes nothing" {
  tab = open_tab("/")
  tab.add_file("a.txt", "text/plain", "\u{feff}0:01 Anna: já nei".bytes)
  tab.add_file("b.txt", "text/plain", "já nei".bytes)
  tab.click("Count a text")
  tab.drop_files(css(".counter"), ["a.txt", "b.txt"])
  expect tab.texts(css(".counter li span")) == [
    "a.txt: counted, but 3 words were skipped",
    "b.txt: left out, since the same text is already counted (2 words)",
  ]
}

test "canceling changes nothing, and the next count starts afresh" {
  tab = open_tab("/")
  tab.click("Count a text")
  tab.type("Paste transcripts", "já")
  tab.click("Cancel")
  expect tab.value("Words in all") == "486,000"
  tab.click("Count a text")
  expect tab.texts(css("#tally")) == ["0 words, 0 forms"]
}

test "Escape doesn't throw away a transcript that's being tidied" {
  tab = open_tab("/")
  tab.click("Count a text")
  tab.type("Paste transcripts", "já já nei")
  tab.press("escape")
  expect tab.texts(css("#tally")) == ["3 words, 2 forms"]
}

test "text from any source outlasts any number of Escapes, until it's discarded on purpose" {
  set_time_limit(120s)
  tab = open_tab("/")
  tab.add_file("a.txt", "text/plain", "já já nei".bytes)
  tab.click("Count a text")
  if each(true, false) {
    tab.drop_files(css(".counter"), ["a.txt"])
  } else {
    tab.type("Paste transcripts", "já já nei")
  }

  // Every other press answers the question that the one before it raised.
  for _ in 0..5 {
    tab.press("escape")
    expect tab.texts(css("#tally")) == ["3 words, 2 forms"]
  }

  tab.click("Discard")
  expect tab.count(css("#tally")) == 0 and tab.value("Words in all") == "486,000"
  tab.click("Count a text")
  tab.press("escape")
  expect tab.count(css("#tally")) == 0
}

test "a transcript is counted once, even if it's saved on Windows too, and pasted" {
  tab = open_tab("/")
  tab.add_file("a.txt", "text/plain", "já já\nnei\n".bytes)
  tab.add_file("windows.txt", "text/plain", "já já\r\nnei\r\n".bytes)
  tab.click("Count a text")
  tab.type("Paste transcripts", "já já\nnei\n")
  tab.drop_files(css(".counter"), ["a.txt", "windows.txt"])
  expect tab.texts(css("#tally")) == ["3 words, 2 forms"]
  expect tab.texts(css(".counter li span")) == [
    "Pasted text: left out, since the same text is already counted (3 words)",
    "a.txt: counted",
    "windows.txt: left out, since the same text is already counted (3 words)",
  ]
}

// The text "w1 w2 w3", from one number to another.
fn numbered(first: Int, last: Int) -> Text {
  List.filled_by(last - first + 1, i => "w{first + i}").join(" ")
}

// Drops these files on the counter in turn. Each is a name and a text.
fn drop_each(tab: BrowserTab, files: [(Text, Text)]) {
  for (name, text) in files {
    tab.add_file(name, "text/plain", text.bytes)
    tab.drop_files(css(".counter"), [name])
  }
}

fn counter_with(files: [(Text, Text)]) -> BrowserTab {
  tab = open_tab("/")
  tab.click("Count a text")
  drop_each(tab, files)
  tab
}

test "a passage that two files share is counted once, however it's set down" {
  second = each(numbered(101, 300), numbered(101, 300).upper_ascii().replace(" ", ",\n"))
  tab = counter_with([("a.txt", numbered(1, 200)), ("b.txt", second)])
  expect tab.texts(css("#tally")) == ["300 words, 300 forms"]
  expect tab.texts(css(".counter li span"))
    == ["a.txt: counted", "b.txt: counted, but 100 words were left out as repeats"]
  tab.click("Use these counts")
  expect tab.value("Once") == "300"
}

test "a repeat of 50 words is left out, and one of 49 is counted" {
  (first, note, counts) = each(
    (151, "b.txt: counted, but 50 words were left out as repeats", ["300", "300", "0"]),
    (152, "b.txt: counted", ["349", "251", "49"]),
  )

  tab = counter_with([("a.txt", numbered(1, 200)), ("b.txt", numbered(first, 300))])
  expect tab.texts(css(".counter li span"))[1] == note
  tab.click("Use these counts")
  for i, field in ["Words in all", "Once", "Twice"] { expect tab.value(field) == counts[i] }
}

test "pasted text loses a passage that it repeats, but only once the earlier one has ended" {
  set_time_limit(120s)
  tab = counter_with([])
  tab.type("Paste transcripts", "{numbered(1, 60)} sko {numbered(1, 60)}")
  expect tab.texts(css("#tally")) == ["61 words, 61 forms"]
  expect tab.texts(css(".counter li span"))
    == ["Pasted text: counted, but 60 words were left out as repeats"]
  tab.type("Paste transcripts", "já ".repeat(99))
  expect tab.texts(css("#tally")) == ["99 words, 1 form"] and tab.count(css(".counter ul")) == 0
  tab.type("Paste transcripts", "já ".repeat(100))
  expect tab.texts(css("#tally")) == ["50 words, 1 form"]
}

test "pasted text comes after the files, even if it was pasted first" {
  tab = counter_with([])
  tab.paste("Paste transcripts", numbered(101, 300))
  tab.add_file("a.txt", "text/plain", numbered(1, 200).bytes)
  tab.drop_files(css(".counter"), ["a.txt"])
  expect tab.texts(css("#tally")) == ["300 words, 300 forms"]
  expect tab.texts(css(".counter li span"))
    == ["Pasted text: counted, but 100 words were left out as repeats", "a.txt: counted"]
}

const elan = `<?xml version="1.0"?><ANNOTATION_VALUE>já já nei</ANNOTATION_VALUE>`

test "an ELAN file is left out, whether it's dropped or pasted, but a transcriber's tag isn't" {
  note = "left out, since it's XML. Export it as plain text."
  tab = counter_with([("a.eaf", elan)])
  expect tab.texts(css("#tally")) == ["0 words, 0 forms"] and tab.is_disabled("Use these counts")
  tab.type("Paste transcripts", elan)
  expect tab.texts(css("#tally")) == ["0 words, 0 forms"]
  expect tab.texts(css(".counter li span")) == ["Pasted text: {note}", "a.eaf: {note}"]
  tab.type("Paste transcripts", "<hlær> já já nei")
  expect tab.texts(css("#tally")) == ["4 words, 3 forms"]
}

test "Escape asks about pasted XML too, though none of it is counted" {
  tab = counter_with([])
  tab.type("Paste transcripts", elan)
  tab.press("escape")
  tab.click("Keep it")
  expect tab.value("Paste transcripts") == elan
}

const five_files: List<(Text, Text)> = [
  ("1.txt", "já hestur hestur hestur"),
  ("2.txt", "já nei kind"),
  ("3.txt", "já nei hús hús"),
  ("4.txt", "já sko"),
  ("5.txt", "já nei sko bátur"),
]

test "five recordings fill in both ways and choose “By recording”, even if one is pasted" {
  is_pasted = each(false, true)
  tab = counter_with(if is_pasted { five_files[..4] } else { five_files })
  if is_pasted { tab.type("Paste transcripts", five_files[4].1) }
  expect tab.has_text(css("#next-way"), "chooses “By recording”")
  tab.click("Use these counts")
  expect shown_counts(tab) == "17 7 5 7 4 1 1 0 1 0 0 0 0 0"
  expect tab.texts(css("#coverage strong")) == ["58.82%"]
  expect tab.has_text(css(".results .alert"), "fewer than 12 recordings")
  tab.click("By word")
  expect shown_counts(tab) == "17 7 2 2 2 0 1 0 0 0 0 0"
  expect tab.texts(css("#coverage strong")) == ["88.23%"]
}

test "with a fifth file removed, the counter says that it will choose “By word”, and does" {
  tab = open_example_by_recording()
  tab.click("Count a text")
  drop_each(tab, five_files)
  tab.click("Remove 5.txt")
  expect tab.texts(css("#totals"))[0].starts_with("4 recordings,")
  expect tab.has_text(css("#next-way"), "chooses “By word”, and blanks the counts by recording")
  tab.click("Use these counts")
  expect shown_counts(tab) == "13 6 2 2 1 1 0 0 0 0 0 0"
  tab.click("By recording")
  expect shown_counts(tab) == "13 6"
}

test "once a file is removed, what the others lost to it counts again" {
  tab = counter_with([
    ("a.txt", numbered(1, 200)), ("b.txt", numbered(101, 300)), ("c.txt", numbered(1, 200)),
  ])
  expect tab.texts(css("#totals, #tally")) == [
    "2 recordings, 0 words skipped, 300 words left out as copies or repeats",
    "300 words, 300 forms",
  ]
  tab.click("Remove a.txt")
  expect tab.texts(css(".counter li span"))
    == ["b.txt: counted", "c.txt: counted, but 100 words were left out as repeats"]
  expect tab.texts(css("#totals, #tally")) == [
    "2 recordings, 0 words skipped, 100 words left out as copies or repeats",
    "300 words, 300 forms",
  ]
}

test "two files may have one name, and each has its own Remove" {
  tab = counter_with([("a.txt", "já nei"), ("a.txt", "hestur kind hús")])
  expect tab.texts(css("#totals"))[0].starts_with("2 recordings,")
  expect tab.texts(css("#tally")) == ["5 words, 5 forms"]
  tab.click(css(".counter li:nth-child(2) button"))
  expect tab.texts(css("#totals"))[0].starts_with("1 recording,")
  expect tab.texts(css("#tally")) == ["2 words, 2 forms"]
}

test "a file with no words is counted but is no recording, and points part words" {
  tab = counter_with([("empty.txt", ""), ("marks.txt", "… !")])
  expect tab.texts(css(".counter li span")) == ["empty.txt: counted", "marks.txt: counted"]
  expect tab.texts(css("#totals"))[0].starts_with("0 recordings,")
  expect tab.is_disabled("Use these counts")
  tab.paste("Paste transcripts", "t.d. 1.500 kr.")
  expect tab.texts(css("#totals"))[0].starts_with("1 recording,")
  expect tab.texts(css("#tally")) == ["5 words, 5 forms"]
}

test "a file of the whole collection is the only recording if it's first, and none if it's last" {
  words = List.filled_by(300, i => "orð{i + 1}")
  whole: List<(Text, Text)> = [("all.txt", words.join(" "))]
  parts = List.filled_by(5, i => ("{i + 1}.txt", words[60 * i..60 * (i + 1)].join(" ")))
  tab = counter_with(whole + parts)
  expect tab.texts(css(".counter li span"))[1..]
    == parts.map(((name, _)) => "{name}: counted, but 60 words were left out as repeats")
  expect tab.texts(css("#totals"))[0].starts_with("1 recording,")
  expect tab.texts(css("#tally")) == ["300 words, 300 forms"]
  expect tab.has_text(css("#next-way"), "chooses “By word”")

  tab.click("Remove all.txt")
  drop_each(tab, whole)
  expect tab.texts(css(".counter li span"))[5]
    == "all.txt: counted, but 300 words were left out as repeats"
  expect tab.texts(css("#totals"))[0].starts_with("5 recordings,")
  expect tab.texts(css("#tally")) == ["300 words, 300 forms"]
  expect tab.has_text(css("#next-way"), "chooses “By recording”")
}

test "while a long text is counted again, the old counts can't be used, and no press is lost" {
  set_time_limit(120s)
  tab = counter_with([("long.txt", "já" + " ".repeat(slow_bytes))] + five_files)
  tab.click("Remove 1.txt")
  expect tab.texts(css("#tally")) == ["Counting…"] and tab.is_disabled("Use these counts")
  tab.click("Remove 1.txt")
  tab.click(box)
  tab.click("Remove 3.txt")
  drop_each(tab, [("6.txt", "[ær]")])
  wait(1s)
  expect tab.texts(css(".counter li span")).map(line => line.replace(".txt: counted", ""))
    == ["long", "2", "4", "5", "6"]
  expect tab.texts(css("#tally")) == ["11 words, 6 forms"]
}

test "the totals stay in view among many files, even on a small phone" {
  set_time_limit(120s)
  tab = counter_with(List.filled_by(12, i => ("{i}.txt", "w{i}")))
  tab.resize(360, 480)
  for distance in [-2000.0, 2000.0] {
    tab.scroll_by(css("dialog"), 0.0, distance)
    (frame, totals) = (tab.bounding_box(css("dialog")), tab.bounding_box(css("#totals")))
    expect frame.y <= totals.y and totals.y + totals.height <= min(frame.y + frame.height, 480.0)
  }
}

const box = "Skip speaker names, time stamps and notes"

test "a copy, or a file that's only a note, changes no count and is no recording" {
  tab = counter_with(five_files + [("copy.txt", five_files[0].1), ("note.txt", "[hlær]")])
  expect tab.texts(css(".counter li span"))[6]
    == "note.txt: nothing is left to count after 1 word was skipped"
  expect tab.texts(css("#totals"))
    == ["5 recordings, 1 word skipped, 4 words left out as copies or repeats"]
  tab.click("Use these counts")
  expect shown_counts(tab) == "17 7 5 7 4 1 1 0 1 0 0 0 0 0"
}

test "names, time stamps and notes are skipped at first, and count once the box is unticked" {
  tab = counter_with([])
  expect tab.is_checked(box)
  tab.type(
    "Paste transcripts",
    "[00:01:02] ANNA: já já [hlær] nei\n00:01:05,500 Jón: hann sagði: komdu\nJón Þór: já [óskýrt",
  )

  expect tab.texts(css("#tally")) == ["10 words, 8 forms"]
  expect tab.texts(css(".counter li span")) == ["Pasted text: counted, but 10 words were skipped"]
  drop_each(tab, [("said.txt", "já já nei hann sagði komdu jón þór já óskýrt")])
  expect tab.texts(css(".counter li span"))[0]
    == "Pasted text: left out, since the same text is already counted (10 words), and 10 words were skipped"
  tab.click("Remove said.txt")
  tab.click(box)
  expect tab.texts(css("#tally")) == ["20 words, 15 forms"] and tab.count(css(".counter li")) == 0
}

test "markup doesn't hide a repeat, and the box applies to files that are already there" {
  marked = "A: {numbered(1, 30)} [hlær]\nB: {numbered(31, 70)}"
  tab = counter_with([("a.txt", numbered(1, 60)), ("b.txt", marked)])
  for _ in 0..2 {
    expect tab.texts(css(".counter li span"))[1]
      == "b.txt: counted, but 60 words were left out as repeats, and 3 words were skipped"
    expect tab.texts(css("#totals, #tally")) == [
      "2 recordings, 3 words skipped, 60 words left out as copies or repeats",
      "70 words, 70 forms",
    ]
    tab.click(box)
    expect tab.texts(css("#tally")) == ["133 words, 73 forms"]
    tab.click(box)
  }
}

test "Escape asks about a text that's all markup, though none of it is counted" {
  tab = counter_with([])
  tab.type("Paste transcripts", "[hlær]")
  tab.press("escape")
  tab.click("Keep it")
  expect tab.value("Paste transcripts") == "[hlær]"
}

test "a removed file can be chosen again, and Escape still asks after a removal" {
  tab = counter_with(five_files[..2])
  tab.click("Remove 1.txt")
  tab.press("escape")
  tab.click("Keep it")
  tab.type(css(".counter [type=file]"), "1.txt")
  expect tab.texts(css(".counter li span")) == ["2.txt: counted", "1.txt: counted"]
}

test "a subtitle's number is skipped, but a year that's said on a line of its own isn't" {
  (start, line_end) = each(("", "\n"), ("", "\r\n"), ("\u{feff}", "\r\n"))
  lines: List<Text> = [
    "1", "00:00:01,000 --> 00:00:03,000", "Já, árið", "1944", "",
    "2", "00:00:04,000 --> 00:00:06,000", "nei",
  ]

  tab = counter_with([("a.srt", start + lines.join(line_end))])
  expect tab.texts(css("#totals, #tally"))
    == ["1 recording, 18 words skipped, 0 words left out as copies or repeats", "4 words, 4 forms"]
  tab.click(box)
  expect tab.texts(css("#tally"))[0].starts_with("22 words")
}

// The words of `numbered`, eight to a cue.
fn subtitles(first: Int, last: Int) -> Text {
  var text = ""
  for cue in 0..(last - first + 1) / 8 {
    (time, from) = ("00:00:{cue.zero_pad(2)}", first + 8 * cue)
    text += "{cue + 1}\n{time},000 --> {time},900\n{numbered(from, from + 7)}\n\n"
  }

  text
}

test "subtitles that are numbered afresh don't hide a repeat" {
  tab = counter_with([("a.srt", subtitles(1, 200)), ("b.srt", subtitles(81, 200))])
  expect tab.texts(css("#totals, #tally")) == [
    "1 recording, 360 words skipped, 120 words left out as copies or repeats",
    "200 words, 200 forms",
  ]
}

// Each line has one word of its own, after a label. The labels take turns.
fn labeled(labels: [Str], lines: Int) -> Text {
  List.filled_by(lines, i => "{labels[i % labels.size]} orð{i + 1}").join("\n")
}

fn label_warning(named: Str) -> Text {
  "Half or more of its lines begin with {named}. If those words weren't spoken, remove them or "
    + "put them in square brackets."
}

test "labels that aren't skipped are counted, but the note names them, and the totals the text" {
  (labels, tally, note) = each<(List<Str>, Text, Text)>(
    (["Speaker 1:"], "60 words, 22 forms", "counted. {label_warning("“speaker”")}"),
    (
      ["tal\tAnna\t00:01\t00:02\t"],
      "60 words, 22 forms",
      "counted, but 80 words were skipped. {label_warning("“tal”")}",
    ),
    (
      ["Jón Þór:", "Anna María:"],
      "60 words, 24 forms",
      "counted. {label_warning("“jón” or “anna”")}",
    ),
  )

  tab = counter_with([("a.txt", labeled(labels, 20))])
  expect tab.texts(css(".counter li span, #tally")) == ["a.txt: {note}", tally]
  expect tab.texts(css("#totals .warned")) == ["1 text has a warning: a.txt"]
  tab.click("Use these counts")
  expect tab.value("Words in all") == "60"
}

test "a name that's skipped is only warned of while the box is unticked, even in pasted text" {
  tab = counter_with([])
  tab.paste("Paste transcripts", labeled(["ANNA:"], 20))
  for _ in 0..2 {
    expect tab.texts(css("#tally")) == ["20 words, 20 forms"] and tab.count(css(".warned")) == 0
    tab.click(box)
    expect tab.texts(css(".counter li span, #totals .warned"))
      == ["Pasted text: counted. {label_warning("“anna”")}", "1 text has a warning: Pasted text"]
    tab.click(box)
  }
}

test "a warning takes 20 lines, and two forms that begin at least half of them" {
  others = List.filled_by(11, i => "w{i}\n")
  tab = counter_with([
    ("19.txt", labeled(["Speaker 1:"], 19)),
    ("five.txt", "tal\n".repeat(5) + "þýðing\n".repeat(5) + others[..10].join("")),
    ("four.txt", "tal\n".repeat(5) + "þýðing\n".repeat(4) + others.join("")),
  ])

  expect tab.texts(css(".counter li span")) == [
    "19.txt: counted",
    "five.txt: counted. {label_warning("“tal” or “þýðing”")}",
    "four.txt: counted",
  ]
}

test "the totals count the texts with a warning and name the first, as files are removed" {
  tab = counter_with([
    ("plain.txt", "já"),
    ("a.txt", labeled(["Speaker 1:"], 20)),
    ("b.txt", labeled(["Speaker 2:"], 20)),
    ("copy.txt", labeled(["Speaker 1:"], 20)),
  ])

  for (totals, removed) in [
    ("2 texts have a warning. The first is a.txt", "a.txt"),
    ("2 texts have a warning. The first is b.txt", "b.txt"),
    ("1 text has a warning: copy.txt", "copy.txt"),
  ] {
    expect tab.texts(css("#totals .warned")) == [totals]
    tab.click("Remove {removed}")
  }

  expect not tab.has_text(css(".counter"), "warning")
}

test "RTF, Praat and JSON are left out, dropped or pasted, and the note names the format" {
  (text, format) = each(
    (`{\rtf1\ansi ma\'f0ur}`, "RTF"),
    (`File type = "ooTextFile"`, "a Praat file"),
    (`{ "text": "já" }`, "JSON"),
    (`[ {"text": "já"} ]`, "JSON"),
  )

  note = "left out, since it's {format}. Export it as plain text."
  tab = counter_with([("a", "\u{feff}{text}")])
  tab.paste("Paste transcripts", "\n {text}")
  for _ in 0..2 {
    expect tab.texts(css(".counter li span, #tally"))
      == ["Pasted text: {note}", "a: {note}", "0 words, 0 forms"]
    tab.click(box)
  }

  tab.press("escape")
  expect tab.is_visible("Keep it")
}

test "a transcript may still begin with a note in brackets" {
  tab = counter_with([("a.txt", "\{hlær} já")])
  expect tab.texts(css("#tally")) == ["2 words, 2 forms"]
  tab.click("Remove a.txt")
  drop_each(tab, [("b.txt", "[hlær] já")])
  expect tab.texts(css("#tally")) == ["1 word, 1 form"]
}

fn version_warning(earlier: Str) -> Text {
  "It looks like another version of {earlier}. Keep just one of the two."
}

test "among twenty interviews, the later of two versions names the earlier, until one is removed" {
  set_time_limit(120s)
  twenty = List.filled_by(20, i => ("{i}.txt", transcript(interview(i, 9_000))))
  draft: List<(Text, Text)> = [("draft.txt", transcript(draft_of(interview(7, 9_000))))]
  (files, earlier, later, removed) = each(
    (twenty + draft, "7.txt", "draft.txt", "7.txt"),
    (draft + twenty, "draft.txt", "7.txt", "7.txt"),
  )

  tab = counter_with(files)

  // Few stretches of 50 words are alike, so nearly all of the 189,000 words count.
  expect tab.texts(css("#tally")) == ["188,881 words, 48,126 forms"]
  expect tab.texts(css(".warned")) == [version_warning(earlier), "1 text has a warning: {later}"]
  expect tab.texts(css(".counter li span:has(.warned)"))[0].starts_with("{later}: counted")
  expect not tab.is_disabled("Use these counts")
  tab.click("Remove {removed}")
  wait(1s)
  expect tab.count(css(".warned")) == 0 and tab.has_text(css("#totals"), "20 recordings")
}

test "a pasted draft names its file, even once an earlier one is gone, but a copy has no warning" {
  set_time_limit(120s)
  said = interview(0, 2_000)
  tab = counter_with([
    ("a.eaf", elan),
    ("b.txt", "já"),
    ("final.txt", transcript(said)),
    ("copy.txt", transcript(said)),
  ])

  expect tab.count(css(".warned")) == 0
  tab.paste("Paste transcripts", transcript(draft_of(said)))
  for (earlier, removed) in [
    ("final.txt", "b.txt"), ("final.txt", "final.txt"), ("copy.txt", "copy.txt"),
  ] {
    expect tab.texts(css(".warned"))
      == [version_warning(earlier), "1 text has a warning: Pasted text"]
    tab.click("Remove {removed}")
  }

  expect tab.count(css(".warned")) == 0
  expect tab.has_text(css(".counter"), "Each interview belongs in exactly one file")
}
