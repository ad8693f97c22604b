import ../collections { true_counts }
import ../forecast { Forecast }
import ../sample { Counts, Recordings, Sample }
import ./simulated_speech { draft_of, interview, transcript }

pub fn named(name: Str, text: Str) -> Document { Document { name, contents: :text(text) } }

pub fn add_text(edit tally: Tally, text: Str) -> Outcome { tally.add([named("a.txt", text)])[0] }

test "texts add up, and the last word of one doesn't run into the next" {
  var tally = Tally()
  _ = add_text(edit tally, "já ".repeat(11) + "sko ".repeat(10) + "nei")
  _ = add_text(edit tally, "nei hestur")
  expect tally.both_ways().by_word
    == Counts { words: 24, forms: 4, rare: [1, 1, 0, 0, 0, 0, 0, 0, 0, 1] }
}

const vocabulary: List<Text> = ["já", "á", "þú", "fiskur", "suður-afríka", "o'er", "1944"]

const gaps: List<Text> = [
  " ",
  "\r\n",
  "\u{a0}",
  ", ",
  "--",
  "---",
  "—",
  " - ",
  "- ",
  "…",
  "--'",
  "' '",
  "/",
  " ❤\u{fe0f} ",
]

// Each of these changes how a text is stored or printed, and not what it says.
const disguises: List<(Text, Text)> = [
  ("-", "\u{2010}"), ("-", "\u{2011}"), ("'", "’"), ("fi", "ﬁ"), ("á", "a\u{301}"), ("þ", "Þ"),
  ("ur", "\u{ad}ur"), ("ur", "\u{200b}ur"), ("-", "\u{2060}-\u{2060}"), ("f", "f\u{200c}"),
]

fn word_at(index: u8) -> Text { vocabulary[Int(index) % vocabulary.size] }

fn words_of(said: [(u8, u8)]) -> List<Int> { said.map(((word, _)) => Int(word) % vocabulary.size) }

// Each item of `said` picks a word, and the gap after it.
fn set_down(said: [(u8, u8)], changes: [u8]) -> Text {
  var text = ""
  for (word, gap) in said { text += word_at(word) + gaps[Int(gap) % gaps.size] }
  for change in changes {
    (plain, disguised) = disguises[Int(change) % disguises.size]
    text = text.replace(plain, disguised)
  }

  text
}

test "the forms are the words that were said, however they're set down" (
  said: List<(u8, u8)>,
  changes: List<u8>,
) {
  var expected = Map<Text, Int>()
  for word in words_to_count(words_of(said), []) {
    expected.get_or_insert(vocabulary[word], 0) += 1
  }

  var tally = Tally()
  _ = add_text(edit tally, set_down(said, changes))
  expect tally.occurrences.frequencies.size == expected.size
  for form, times in expected {
    expect tally.occurrences.frequencies[tally.ids[form]] == times
  }
}

test "a text adds nothing if it has the same words in the same order, and else all but repeats" (
  said: List<(u8, u8)>,
  other_gap: u8,
  changes: List<u8>,
) {
  again =
    each(said[..], said.reversed()[..], (said + said)[..]).map(((word, _)) => (word, other_gap))
  is_copy = again.map(((word, _)) => word_at(word)) == said.map(((word, _)) => word_at(word))

  var tally = Tally()
  _ = add_text(edit tally, set_down(said, []))
  _ = add_text(edit tally, set_down(again, changes))
  first = words_to_count(words_of(said), []).size
  second = words_to_count(words_of(again), [words_of(said)]).size
  expect tally.both_ways().by_word.words == if is_copy { first } else { first + second }
}

// Random words would never repeat for long, so texts are built from these pieces. A chant goes
// round a few words. A quotation may begin anywhere in what's been said, so it can run on from one
// text into the next, or into itself.
type Piece = fresh(Length) | chant(Period, Length) | quotation(u16, Length) | next_text | copied(u8)
type Pieces = List<Piece> where it.size <= 12
type Period = Int where 1 <= it <= 3

table Length | words: Int {
  one        | 1
  half       | 25
  just_under | 49
  exact      | 50
  just_over  | 51
  long       | 120
}

// Each word is a number.
fn texts_from(pieces: [Piece]) -> List<List<Int>> {
  var texts = List<List<Int>>(), said = List<Int>(), start = 0
  for piece in pieces {
    match piece {
      :fresh(length) => for _ in 0..length.words { said.push(said.size) }
      :chant(period, length) => for i in 0..length.words { said.push(i % period) }
      :quotation(from, length) => if not said.is_empty() {
        first = Int(from) % said.size
        for i in 0..length.words { said.push(said[first + i]) }
      }
      :next_text | :copied(_) => {
        texts.push(said[start..])
        start = said.size
        if piece is :copied(which) { texts.push(texts[Int(which) % texts.size]) }
      }
    }
  }

  texts.push(said[start..])
  texts
}

fn spelled(text: [Int]) -> Text { text.map(word => "w{word}").join(" ") }

fn shared_start(one: [Int], other: [Int]) -> Int {
  var length = 0
  while length < min(one.size, other.size) and one[length] == other[length] { length += 1 }
  length
}

// The rule as README.md gives it, with every passage tried against every earlier one.
fn words_to_count(text: [Int], earlier_texts: [List<Int>]) -> List<Int> {
  if earlier_texts.any(earlier => earlier == text) { return [] }

  var kept = List<Int>(), repeat_end = 0
  for at, word in text {
    var sources: List<List<Int>> = copy earlier_texts
    sources.push(text[..at])
    for source in sources {
      for from in 0..source.size {
        length = shared_start(source[from..], text[at..])
        if length >= 50 { repeat_end = max(repeat_end, at + length) }
      }
    }

    if at >= repeat_end { kept.push(word) }
  }

  kept
}

test "every word is counted, but for whole copies and repeats of 50 words or more" (
  pieces: Pieces,
) {
  texts = texts_from(pieces)
  var tally = Tally(), expected = Map<Text, Int>()
  for i, text in texts {
    kept = words_to_count(text, texts[..i])
    for word in kept { expected.get_or_insert("w{word}", 0) += 1 }
    is_copy = not text.is_empty() and texts[..i].has(text)
    lost = text.size - kept.size
    expect add_text(edit tally, spelled(text))
      == if is_copy { Outcome.whole_copy(lost, 0) } else { :counted(lost, 0, []) }
  }

  for form, times in expected {
    expect tally.occurrences.frequencies[tally.ids[form]] == times
  }

  expect tally.both_ways().by_word.words == expected.values().sum()
}

test "whatever is repeated, every form is counted, and the counts are accepted" (pieces: Pieces) {
  texts = texts_from(pieces)
  var tally = Tally()
  _ = tally.add(texts.map(text => named("a.txt", spelled(text))))
  forms = Set.of(texts.flat_map(text => text)).size
  expect tally.both_ways().by_word.forms == forms
  if forms > 0 { expect Sample(tally.both_ways().by_word) succeeds }
}

test "no passage spans two texts, whether it's the earlier one or the repeat" {
  whole = List.filled_by(98, i => i)
  (start, end, both) = (spelled(whole[..49]), spelled(whole[49..]), spelled(whole))
  var tally = Tally()
  for text in each([start, end, both], [both, start, end]) {
    expect add_text(edit tally, text) == :counted(0, 0, [])
  }
}

// How other programs save speech, which goes at the "#". There may be white space at a "~".
table Export      | pattern: Str {
  elan            | `<?xml version='1.0'?><speech>#</speech>`
  word_processor  | `{\rtf1\ansi #\par}`
  json_object     | `{~"text": "#"}`
  json_list       | `[~{~"start": 0, "text": "#"}]`
  text_grid       | `File type = "ooTextFile"~text = "#"`
  short_text_grid | `File type = "ooTextFile short"~"#"`
}

table Blank | text: Str {
  nothing   | ""
  mark      | "\u{feff}"
  indent    | " \t\r\n"
  mixed     | "\u{feff}\n\u{a0}"
}

test "code leaves no trace in the tally, whatever its format and its blanks" (
  pieces: Pieces,
  start: Blank,
  gap: Blank,
  skips_markup: Bool,
) {
  var tally = Tally(skips_markup: skips_markup), without_code = Tally()
  for text in texts_from(pieces) {
    for export in Export.all {
      code = start.text + export.pattern.replace("~", gap.text).replace("#", spelled(text))
      expect add_text(edit tally, code).words_skipped() == 0
    }

    _ = add_text(edit tally, spelled(text))
    _ = add_text(edit without_code, spelled(text))
  }

  expect tally.both_ways() == without_code.both_ways()
}

test "a text is only taken for XML if it begins as XML does" {
  var tally = Tally()
  expect add_text(edit tally, each("já <?xml", "<xml>", "<? xml", "?xml")) == :counted(0, 0, [])
}

// There are enough short texts here to make five recordings, and some common forms.
type ShortText = List<Period> where it.size <= 4
type ShortTexts = List<ShortText> where it.size <= 30

test "a text is a recording if it keeps a word, and a repeat belongs only where it first came" (
  short_texts: ShortTexts,
  pieces: Pieces,
) {
  texts = short_texts.map(text => text.map(word => Int(word))) + texts_from(pieces)
  var tally = Tally(), recordings = List<List<Int>>()
  for i, text in texts {
    _ = add_text(edit tally, spelled(text))
    kept = words_to_count(text, texts[..i])
    if not kept.is_empty() { recordings.push(kept) }
  }

  counts = tally.both_ways()
  expect tally.occurrences.recordings == recordings.size
  expect counts.by_word.words == recordings.sum(kept => kept.size)
  expect counts.by_recording == true_counts(recordings)
  if counts.by_recording is some(by_recording) {
    expect Forecast(Sample(by_recording)).coverage_today()
      <= Forecast(Sample(counts.by_word)).coverage_today()
  }
}

test "a text that's all repeats is no recording, and makes no form shared" {
  said = List.filled_by(60, i => i)
  var tally = Tally()
  for text in [spelled(said), spelled(said[5..]), "a", "b", "c", "d"] {
    _ = add_text(edit tally, text)
  }

  expect tally.both_ways().by_recording?.recordings == Recordings { count: 5, unshared_words: 64 }
}

test "every word of a text is counted, skipped or left out, and none is two of those" (
  said: List<(u8, u8)>,
  marks: List<u8>,
) {
  signs: List<Text> = ["[", "]", ": ", "\n", " 0:01 "]
  var text = ""
  for i, pair in said {
    text += set_down([pair], [])
    if marks.get(i) is some(mark) { text += signs[Int(mark) % signs.size] }
  }

  var plain = Tally(), skipping = Tally(skips_markup: true)
  (before, after) = (add_text(edit plain, text), add_text(edit skipping, text))
  expect before.words_skipped() == 0
  expect plain.both_ways().by_word.words + before.words_left_out()
    == skipping.both_ways().by_word.words + after.words_left_out() + after.words_skipped()
}

test "markup is skipped after the check for XML, and before the one for a copy" {
  var tally = Tally(skips_markup: true)
  expect add_text(edit tally, "<?xml: já") == :code(:xml)
  expect add_text(edit tally, "[hlær] <?xml já") == :counted(0, 1, [])
  expect add_text(edit tally, "0:01 A: xml já") == :whole_copy(2, 3)
}

// How a program writes a cue's number and its times.
table CueStyle | heading: Str {
  subrip       | "#\n00:00:01,000 --> 00:00:03,000"
  web_vtt      | "#\n00:01.000 --> 00:03.000"
  tight        | "#\n0:01-->0:03"
  padded       | "\u{feff} # \n\t0:01\u{a0}-->  0:03 "
  unnumbered   | "00:01.000 --> 00:03.000"
}

type CueWords = Int where 1 <= it <= 12

// Each word is a bare number on a line of its own, so that it looks just like a cue's.
fn as_subtitles(text: [Int], style: CueStyle, cue_words: CueWords) -> Text {
  var written = ""
  for i, cue in text.chunks(cue_words) {
    written += style.heading.replace("#", "{i + 1}") + "\n"
    written += cue.map(word => "{word}\n").join("") + "\n"
  }

  written
}

test "subtitles have the counts of the speech in them, however they're cut and numbered" (
  pieces: Pieces,
  style: CueStyle,
  cue_words: CueWords,
) {
  line_end = each("\n", "\r\n", "\r")
  var plain = Tally(), subtitled = Tally(skips_markup: true)
  for text in texts_from(pieces) {
    said = add_text(edit plain, spelled(text))
    shown = add_text(edit subtitled, as_subtitles(text, style, cue_words).replace("\n", line_end))
    expect shown.words_left_out() == said.words_left_out()
  }

  expect subtitled.both_ways() == plain.both_ways()
}

test "a line is judged by its first form once markup is skipped, and only if it has one" {
  line_end = each("\n", "\r\n", "\r")
  lines = List.filled_by(20, i => "[a] 0:01 B: – „{if i % 2 == 0 { "Tal" } else { "TAL" }}/w{i}")
  wordless = ["", "…", "[hlær]", "1", "0:01 --> 0:02", ""].join(line_end)
  var tally = Tally(skips_markup: true)
  expect add_text(edit tally, lines[..19].join(line_end + wordless)).warnings() == []
  expect add_text(edit tally, lines.join(line_end + wordless)).warnings() == [:labels(["tal"])]
}

test "a warning of labels changes no count" (pieces: Pieces) {
  var in_lines = Tally(), in_one_line = Tally()
  for text in texts_from(pieces) {
    written = text.map(word => "tal w{word}").join("\n")
    warned = add_text(edit in_lines, written)
    expect add_text(edit in_one_line, written.replace("\n", " ")).words_left_out()
      == warned.words_left_out()
    if warned is :counted(_, _, warnings) {
      expect warnings.has(:labels(["tal"])) == (text.size >= 20)
    }
  }

  expect in_lines.both_ways() == in_one_line.both_ways()
}

// What may be set down before a line, where "#" is the speaker's name.
table Label | pattern: Str {
  colon     | "#:"
  two_names | "# Þór:"
  no_space  | "#:já"
  dash      | "- #:"
  round     | "(#)"
  square    | "[#]"
  timed     | "00:01 --> 00:02 #:"
  columns   | "#\tdefault\t1.250\t2.500\t"
}

type Turns = List<Bool> where it.size <= 40

test "however two speakers are labeled, the labels are skipped or a warning names them" (
  turns: Turns,
  is_ticked: Bool,
  has_returns: Bool,
) {
  speakers =
    (List.filled_by(20, i => i < 2) + turns).map(is_anna => if is_anna { "Anna" } else { "Jón" })

  for label in Label.all {
    lines = List.filled_by(speakers.size, i => "{label.pattern.replace("#", speakers[i])} w{i}")
    var tally = Tally(skips_markup: is_ticked)
    warnings = add_text(edit tally, lines.join(if has_returns { "\r\r" } else { "\n" })).warnings()
    if tally.both_ways().by_word.words == speakers.size {
      expect warnings == []
    } else {
      first_words = if label is :timed and not is_ticked { "00" } else { "anna jón" }
      expect warnings is [:labels(named)] and named.sorted().join(" ") == first_words
    }
  }
}

// As README.md says, a shorter draft is now and then missed.
type InterviewLength = Int where 3_000 <= it <= 4_000
type Lengths = List<InterviewLength> where 1 <= it.size <= 3
type Vocabulary = Int where 5_000 <= it <= 600_000
type PercentReplaced = Int where 1 <= it <= 10

test "of any interviews and a draft of one, just the later of that pair has a warning" (
  lengths: Lengths,
  forms: Vocabulary,
  percent: PercentReplaced,
  seed: u32,
  drafted: u8,
  place: u8,
) {
  set_time_limit(120s)
  var texts = List.filled_by(lengths.size, i => interview(Int(seed) + i, lengths[i], forms: forms))
  (source, draft) = (Int(drafted) % texts.size, Int(place) % (texts.size + 1))
  texts.insert(draft, draft_of(texts[source], percent: percent, seed: seed))
  (earlier, later) = (min(draft, source), max(draft, source + 1))

  var tally = Tally()
  for i, text in texts {
    expected: List<Warning> = if i == later { [:version_of("{earlier}.txt")] } else { [] }
    expect tally.add([named("{i}.txt", transcript(text))])[0].warnings() == expected
  }
}

test "a text that's all repeats is no version" {
  said = interview(0, 2_000)
  var tally = Tally()
  _ = add_text(edit tally, transcript(said))
  expect add_text(edit tally, transcript(said[100..])) == :counted(1_900, 0, [])
}

test "a text can have both warnings, and names its version even after texts that were left out" {
  said = interview(0, 2_000)
  labeled = [said, draft_of(said)].map(text => transcript(text).replace("\n", "\n(A) "))
  var tally = Tally()
  _ = tally.add([
    Document { name: "latin1.txt", contents: :not_utf8 },
    Document { name: "folder", contents: :unreadable },
    named("a.eaf", "<?xml"),
    named("final.txt", labeled[0]),
  ])

  // A draft may have the same name, as it would in another folder.
  draft = named(each("draft.txt", "final.txt"), labeled[1])
  expect tally.add([draft])[0].warnings() == [:labels(["a"]), :version_of("final.txt")]
}
