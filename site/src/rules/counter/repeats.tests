import ../sample { Sample }
import ./made_up_texts { Pieces, set_down, spelled, texts_from, word_at, words_of }
import ./outcome { Outcome }
import ./tally { Tally, add_text, counts_in, frequencies_in, named }

fn shared_start(one: [Int], other: [Int]) -> Int {
  var length = 0
  while length < min(one.size, other.size) and one[length] == other[length] { length += 1 }
  length
}

// The rule as README.md gives it, with every passage tried against every earlier one.
pub fn words_to_count(text: [Int], earlier_texts: [List<Int>]) -> List<Int> {
  if earlier_texts.any(earlier => earlier == text) { return [] }

  var kept = List<Int>(), repeat_end = 0
  for at, word in text {
    var sources: List<List<Int>> = copy earlier_texts
    sources.push(text[..at])
    for source in sources {
      for from in 0..source.size {
        length = shared_start(source[from..], text[at..])
        if length >= 50 { repeat_end = max(repeat_end, at + length) }
      }
    }

    if at >= repeat_end { kept.push(word) }
  }

  kept
}

test "a text adds nothing if it has the same words in the same order, and else all but repeats" (
  said: List<(u8, u8)>,
  other_gap: u8,
  changes: List<u8>,
) {
  again =
    each(said[..], said.reversed()[..], (said + said)[..]).map(((word, _)) => (word, other_gap))
  is_copy = again.map(((word, _)) => word_at(word)) == said.map(((word, _)) => word_at(word))

  var tally = Tally()
  _ = add_text(edit tally, set_down(said, []))
  _ = add_text(edit tally, set_down(again, changes))
  first = words_to_count(words_of(said), []).size
  second = words_to_count(words_of(again), [words_of(said)]).size
  expect counts_in(tally).by_word.words == if is_copy { first } else { first + second }
}

test "every word is counted, but for whole copies and repeats of 50 words or more" (
  pieces: Pieces,
) {
  texts = texts_from(pieces)
  var tally = Tally(), expected = Map<Text, Int>()
  for i, text in texts {
    kept = words_to_count(text, texts[..i])
    for word in kept { expected.get_or_insert("w{word}", 0) += 1 }
    is_copy = not text.is_empty() and texts[..i].has(text)
    lost = text.size - kept.size
    expect add_text(edit tally, spelled(text))
      == if is_copy { Outcome.whole_copy(lost, 0) } else { :counted(lost, 0, []) }
  }

  for form, times in expected {
    expect tally.occurrences.frequencies[tally.ids[form]] == times
  }

  expect counts_in(tally).by_word.words == expected.values().sum()
}

test "whatever is repeated, every form is counted, and the counts are accepted" (pieces: Pieces) {
  texts = texts_from(pieces)
  var tally = Tally()
  _ = tally.add(texts.map(text => named("a.txt", spelled(text))))
  forms = Set.of(texts.flat_map(text => text)).size
  expect counts_in(tally).by_word.forms == forms
  if forms > 0 { expect Sample(counts_in(tally).by_word) succeeds }
}

test "no passage spans two texts, whether it's the earlier one or the repeat" {
  whole = List.filled_by(98, i => i)
  (start, end, both) = (spelled(whole[..49]), spelled(whole[49..]), spelled(whole))
  var tally = Tally()
  for text in each([start, end, both], [both, start, end]) {
    expect add_text(edit tally, text) == :counted(0, 0, [])
  }
}
