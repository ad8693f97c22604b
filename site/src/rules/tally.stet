// Counts the words in transcripts, for someone who has the text and not the figures.
import unicode
import ./sample { Count, Counts, is_possible, rare_limit }

// How many times a form has been seen.
pub type Frequency = Count where it >= 1

pub type Tally { frequencies: Map<Text, Frequency>, wordings: Set<Text> }

pub fn Tally.new() -> Tally { Tally { frequencies: Map(), wordings: Set() } }

// Returns false for a copy of a text that's already counted, and leaves it out. It would turn every
// form that was seen once into one that was seen twice.
pub fn Tally.add_text(edit self, text: Str) -> Bool {
  wording = wording_of(text)
  if not wording.is_empty() and not @wordings.add(wording) { return false }
  for form in wording.words() {
    if edit @frequencies.get(form) is some(times) { times += 1 } else { @frequencies[form] = 1 }
  }

  true
}

// A text's forms in order, with a space after each. Most of a text is repeats, so each distinct run
// between spaces is only taken apart once.
fn wording_of(text: Str) -> Text {
  var wording = "", known = Map<Text, Text>()
  for run in text.words() {
    if known.get(run) is some(forms) {
      wording.add(forms)
    } else {
      forms = forms_in_run(run).map(form => "{form} ").join("")
      wording.add(forms)
      known[run] = forms
    }
  }

  wording
}

pub fn Tally.counts(self) -> Counts { count_frequencies(@frequencies.values()) }

fn forms_in_run(run: Str) -> List<Text> {
  var forms = List<Text>(), word = "", joiner = ""
  for c in run.chars {
    // These can't be seen, like the soft hyphens that web pages put inside long Icelandic words.
    if unicode.is_default_ignorable(c) { continue }
    if unicode.is_word_char(c) {
      word.add(joiner)
      word.push_char(c)
      joiner.clear()
    } else if not word.is_empty() {
      if joiner.is_empty() and as_joiner(c) is some(plain) {
        joiner.add(plain)
      } else {
        forms.push(form_of(word))
        word.clear()
        joiner.clear()
      }
    }
  }

  if not word.is_empty() { forms.push(form_of(word)) }
  forms
}

// One of these is part of a word only if it's alone inside it, as in "Suður-Afríka" or "o'er".
fn as_joiner(c: Char) -> Text? {
  match c {
    '-' | '\u{2010}' | '\u{2011}' => "-"
    '\'' | '’' => "'"
    else => none
  }
}

// An accent may be stored apart from its letter, or two letters as one ligature. Neither makes a
// second form.
fn form_of(word: Str) -> Text { unicode.nfkc(unicode.lower(word)) }

pub fn count_frequencies(frequencies: [Frequency]) -> Counts {
  claim result.words == frequencies.sum(times => times) and result.forms == frequencies.size
  claim every i in 0..rare_limit { result.rare[i] == frequencies.count(times => times == i + 1) }

  // Nobody is turned away for giving the true counts of a real collection.
  claim frequencies.is_empty() or is_possible(result)

  var counts = Counts { words: 0, forms: 0, rare: [0; rare_limit] }
  for times in frequencies {
    counts.words += times
    counts.forms += 1
    if times <= rare_limit { counts.rare[times - 1] += 1 }
  }

  counts
}
