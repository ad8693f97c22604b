import ../collections { true_counts }
import ../sample { Sample }
import ./made_up_texts { Period, Pieces, spelled, texts_from }
import ./repeats { words_to_count }
import ./tally { Tally, add_text, counts_in }

test "texts add up, and the last word of one doesn't run into the next" {
  var tally = Tally()
  _ = add_text(edit tally, "já ".repeat(11) + "sko ".repeat(10) + "nei")
  _ = add_text(edit tally, "nei hestur")
  expect counts_in(tally).by_word
    == Counts { words: 24, forms: 4, rare: [1, 1, 0, 0, 0, 0, 0, 0, 0, 1] }
}

// There are enough short texts here to make five recordings, and some common forms.
type ShortText = List<Period> where it.size <= 4
type ShortTexts = List<ShortText> where it.size <= 30

test "a text is a recording if it keeps a word, and a repeat belongs only where it first came" (
  short_texts: ShortTexts,
  pieces: Pieces,
) {
  texts = short_texts.map(text => text.map(word => Int(word))) + texts_from(pieces)
  var tally = Tally(), recordings = List<List<Int>>()
  for i, text in texts {
    _ = add_text(edit tally, spelled(text))
    kept = words_to_count(text, texts[..i])
    if not kept.is_empty() { recordings.push(kept) }
  }

  counts = counts_in(tally)
  expect tally.occurrences.recordings == recordings.size
  expect counts.by_word.words == recordings.sum(kept => kept.size)
  expect counts.by_recording == true_counts(recordings)
  if counts.by_recording is some(by_recording) {
    expect Forecast(Sample(by_recording)).coverage_today()
      <= Forecast(Sample(counts.by_word)).coverage_today()
  }
}

test "a text that's all repeats is no recording, and makes no form shared" {
  said = List.filled_by(60, i => i)
  var tally = Tally()
  for text in [spelled(said), spelled(said[5..]), "a", "b", "c", "d"] {
    _ = add_text(edit tally, text)
  }

  expect counts_in(tally).by_recording?.recordings == Recordings { count: 5, unshared_words: 64 }
}
