import ./made_up_texts { Pieces, texts_from }
import ./tally { Tally, add_text, counts_in }

// The forms to warn of, where form 0 begins the first so many lines, form 1 the next, and so on.
fn labels_of(runs: [Int], other_lines: Int) -> List<FormId> {
  var line_starts = List.filled_by(other_lines, i => FormId(100 + i)), finder = LabelFinder()
  for form, lines in runs { line_starts.grow_by(lines, FormId(form)) }
  finder.find(line_starts)
}

test labels_of {
  [], 0        => []
  [19], 0      => []
  [20], 0      => [0]
  [19], 1      => [0]
  [10], 10     => [0]
  [9], 11      => [0, 100]
  [8], 12      => []
  [18, 2], 0   => [0, 1]
  [10, 10], 0  => [0, 1]
  [5, 5], 10   => [0, 1]
  [5, 5], 11   => []
  [5, 4], 11   => []
  [6, 7, 8], 0 => [2, 1]
  [5, 5, 5], 6 => []
}

// With six forms, two of them begin half the lines about as often as not.
type Form = FormId where it < 6
type LineStarts = [Form; 48]
type Lines = Int where 0 <= it <= 48

test "there's a warning just when some two forms begin half, whatever texts came before" (
  texts: List<(LineStarts, Lines)>,
) {
  var finder = LabelFinder()
  for (drawn, lines) in texts {
    starts = drawn[..lines].map(form => FormId(form))
    var has_pair = false
    for one in 0..6 {
      for other in 0..6 {
        if 2 * starts.count(form => form == one or form == other) >= lines { has_pair = true }
      }
    }

    labels = finder.find(starts)
    expect labels.size <= 2 and labels.is_empty() != (lines >= 20 and has_pair)
    expect labels.is_empty() or 2 * starts.count(form => labels.has(form)) >= lines
  }
}

test "a line is judged by its first form once markup is skipped, and only if it has one" {
  line_end = each("\n", "\r\n", "\r")
  lines = List.filled_by(20, i => "[a] 0:01 B: – „{if i % 2 == 0 { "Tal" } else { "TAL" }}/w{i}")
  wordless = ["", "…", "[hlær]", "1", "0:01 --> 0:02", ""].join(line_end)
  var tally = Tally(skips_markup: true)
  expect add_text(edit tally, lines[..19].join(line_end + wordless)).warnings() == []
  expect add_text(edit tally, lines.join(line_end + wordless)).warnings() == [:labels(["tal"])]
}

test "a warning of labels changes no count" (pieces: Pieces) {
  var in_lines = Tally(), in_one_line = Tally()
  for text in texts_from(pieces) {
    written = text.map(word => "tal w{word}").join("\n")
    warned = add_text(edit in_lines, written)
    expect add_text(edit in_one_line, written.replace("\n", " ")).words_left_out()
      == warned.words_left_out()
    if warned is :counted(_, _, warnings) {
      expect warnings.has(:labels(["tal"])) == (text.size >= 20)
    }
  }

  expect counts_in(in_lines) == counts_in(in_one_line)
}

// What may be set down before a line, where "#" is the speaker's name.
table Label | pattern: Str {
  colon     | "#:"
  two_names | "# Þór:"
  no_space  | "#:já"
  dash      | "- #:"
  round     | "(#)"
  square    | "[#]"
  timed     | "00:01 --> 00:02 #:"
  columns   | "#\tdefault\t1.250\t2.500\t"
}

type Turns = List<Bool> where it.size <= 40

test "however two speakers are labeled, the labels are skipped or a warning names them" (
  turns: Turns,
  is_ticked: Bool,
  has_returns: Bool,
) {
  speakers =
    (List.filled_by(20, i => i < 2) + turns).map(is_anna => if is_anna { "Anna" } else { "Jón" })

  for label in Label.all {
    lines = List.filled_by(speakers.size, i => "{label.pattern.replace("#", speakers[i])} w{i}")
    var tally = Tally(skips_markup: is_ticked)
    warnings = add_text(edit tally, lines.join(if has_returns { "\r\r" } else { "\n" })).warnings()
    if counts_in(tally).by_word.words == speakers.size {
      expect warnings == []
    } else {
      first_words = if label is :timed and not is_ticked { "00" } else { "anna jón" }
      expect warnings is [:labels(forms)] and forms.sorted().join(" ") == first_words
    }
  }
}
