// How the counter's steps fit together. Each step's own tests are beside it, and share these
// helpers.
import ../sample { BothWays }
import ./both_ways { count_both_ways }
import ./made_up_texts { set_down }
import ./simulated_speech { draft_of, interview, transcript }

pub fn named(name: Str, text: Str) -> Document { Document { name, contents: :text(text) } }

pub fn add_text(edit tally: Tally, text: Str) -> Outcome { tally.add([named("a.txt", text)])[0] }

pub fn counts_in(tally: Tally) -> BothWays { count_both_ways(tally.occurrences) }

pub fn frequencies_in(tally: Tally) -> Map<Text, Int> {
  var frequencies = Map<Text, Int>()
  for form, id in tally.ids { frequencies[form] = tally.occurrences.frequencies[id] }
  frequencies
}

test "every word of a text is counted, skipped or left out, and none is two of those" (
  said: List<(u8, u8)>,
  marks: List<u8>,
) {
  signs: List<Text> = ["[", "]", ": ", "\n", " 0:01 "]
  var text = ""
  for i, pair in said {
    text += set_down([pair], [])
    if marks.get(i) is some(mark) { text += signs[Int(mark) % signs.size] }
  }

  var plain = Tally(), skipping = Tally(skips_markup: true)
  (before, after) = (add_text(edit plain, text), add_text(edit skipping, text))
  expect before.words_skipped() == 0
  expect counts_in(plain).by_word.words + before.words_left_out()
    == counts_in(skipping).by_word.words + after.words_left_out() + after.words_skipped()
}

test "markup is skipped after the check for XML, and before the one for a copy" {
  var tally = Tally(skips_markup: true)
  expect add_text(edit tally, "<?xml: já") == :code(:xml)
  expect add_text(edit tally, "[hlær] <?xml já") == :counted(0, 1, [])
  expect add_text(edit tally, "0:01 A: xml já") == :whole_copy(2, 3)
}

test "a text can have both warnings, and names its version even after texts that were left out" {
  said = interview(0, 2_000)
  labeled = [said, draft_of(said)].map(text => transcript(text).replace("\n", "\n(A) "))
  var tally = Tally()
  _ = tally.add([
    Document { name: "latin1.txt", contents: :not_utf8 },
    Document { name: "folder", contents: :unreadable },
    named("a.eaf", "<?xml"),
    named("final.txt", labeled[0]),
  ])

  // A draft may have the same name, as it would in another folder.
  draft = named(each("draft.txt", "final.txt"), labeled[1])
  expect tally.add([draft])[0].warnings() == [:labels(["a"]), :version_of("final.txt")]
}
