// Splits a text into lines, words and forms.
import unicode
import ./known_runs { KnownRuns }
import ./repeats { FormId }

// A text's words in order, and the first word of each line that has one.
pub data Wording { words: List<FormId>, line_starts: List<FormId> }

// In a browser, splitting at one character is far quicker than splitting at either of two.
pub fn with_line_feeds(text: Str) -> Text { text.replace("\r\n", "\n").replace("\r", "\n") }

// Each new form is given the next id. Lines have to end in line feeds.
pub fn wording_of(lines: Str, edit ids: Map<Text, FormId>, edit known: KnownRuns) -> Wording {
  claim ids.size >= (old ids).size
  claim every id in (old ids).size..ids.size {
    any word in result.words { word == id }
  }

  var words = List<FormId>(), line_starts = List<FormId>()
  for line in lines.split('\n') {
    start = words.size
    for run in line.words() {
      if known.get(run) is some(id) {
        words.push(id)
        continue
      }

      forms = words_in_run(run).map(word => form_of(word))
      for form in forms {
        id = ids.get_or_insert(form, FormId(ids.size))
        words.push(id)
        if forms.size == 1 { known.add(run, id) }
      }
    }

    if words.size > start { line_starts.push(words[start]) }
  }

  Wording { words, line_starts }
}

pub fn count_words(text: Str) -> Int {
  var count = 0
  for run in text.words() { count += words_in_run(run).size }
  count
}

fn words_in_run(run: Str) -> List<Text> {
  var words = List<Text>(), word = "", joiner = ""
  for c in run.chars {
    // These can't be seen, like the soft hyphens that web pages put inside long Icelandic words.
    if unicode.is_default_ignorable(c) { continue }
    if unicode.is_word_char(c) {
      word.add(joiner)
      word.push_char(c)
      joiner.clear()
    } else if not word.is_empty() {
      if joiner.is_empty() and as_joiner(c) is some(plain) {
        joiner.add(plain)
      } else {
        words.push(word)
        word.clear()
        joiner.clear()
      }
    }
  }

  if not word.is_empty() { words.push(word) }
  words
}

// One of these is part of a word only if it's alone inside it, as in "Suður-Afríka" or "o'er".
fn as_joiner(c: Char) -> Text? {
  match c {
    '-' | '\u{2010}' | '\u{2011}' => "-"
    '\'' | '’' => "'"
    else => none
  }
}

// An accent may be stored apart from its letter, or two letters as one ligature. Neither makes a
// second form.
fn form_of(word: Str) -> Text { unicode.nfkc(unicode.lower(word)) }
