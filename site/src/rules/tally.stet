// Counts the words in transcripts, for someone who has the text and not the figures.
import unicode
import ./sample { Count, Counts, is_possible, rare_limit }

// Web pages hide these inside long Icelandic words, to say where a line may break.
const soft_hyphen = "\u{ad}"

// How many times a form has been seen.
pub type Frequency = Count where it >= 1

pub type Tally { frequencies: Map<Text, Frequency> }

pub fn Tally.new() -> Tally { Tally { frequencies: Map() } }

// Most of a text is repeats, so each distinct run between spaces is only taken apart once.
pub fn Tally.add_text(edit self, text: Str) {
  var runs = Map<Text, Int>()
  for run in text.words() { runs.get_or_insert(run, 0) += 1 }
  for run, times in runs { @add_run(run.replace(soft_hyphen, ""), times) }
}

fn Tally.add_run(edit self, run: Str, times: Int) {
  for piece in unicode.split_where(run, c => not unicode.is_word_char(c) and not is_joiner(c)) {
    word = unicode.trim_where(piece, is_joiner)
    if word.is_empty() { continue }
    form = form_of(word)
    @frequencies[form] = (@frequencies.get(form) else 0) + times
  }
}

pub fn Tally.counts(self) -> Counts { count_frequencies(@frequencies.values()) }

// These are part of a word only when they're inside it, as in "Suður-Afríka" or "o'er".
fn is_joiner(c: Char) -> Bool { c is '-' | '\'' | '’' }

// An accent may be stored apart from its letter, which mustn't make a second form.
fn form_of(word: Str) -> Text { unicode.nfc(unicode.lower(word)).replace("’", "'") }

pub fn count_frequencies(frequencies: [Frequency]) -> Counts {
  claim result.words == frequencies.sum(times => times) and result.forms == frequencies.size
  claim every i in 0..rare_limit { result.rare[i] == frequencies.count(times => times == i + 1) }

  // Nobody is turned away for giving the true counts of a real collection.
  claim frequencies.is_empty() or is_possible(result)

  var counts = Counts { words: 0, forms: 0, rare: [0; rare_limit] }
  for times in frequencies {
    counts.words += times
    counts.forms += 1
    if times <= rare_limit { counts.rare[times - 1] += 1 }
  }

  counts
}
