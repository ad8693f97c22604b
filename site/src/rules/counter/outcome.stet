// What became of a text in the counter.
import ./formats { Format }

// A sign that some of what was counted wasn't said, or is counted twice. It's only a guess, so it
// changes no count.
pub type Warning = labels(forms: List<Text>) | version_of(name: Text)

pub type Outcome =
  | counted(words_lost: Int, skipped: Int, warnings: List<Warning>)
  | whole_copy(words: Int, skipped: Int)
  | only_markup(skipped: Int)
  | code(Format)
  | not_utf8
  | unreadable

pub fn Outcome.words_skipped(self) -> Int {
  match self {
    :counted(_, words, _) | :whole_copy(_, words) | :only_markup(words) => words
    :code(_) | :not_utf8 | :unreadable => 0
  }
}

// The words that were left out as a copy or as repeats.
pub fn Outcome.words_left_out(self) -> Int {
  match self {
    :counted(words, _, _) | :whole_copy(words, _) => words
    :only_markup(_) | :code(_) | :not_utf8 | :unreadable => 0
  }
}

// Whether every word was counted, with nothing to point out.
pub fn Outcome.is_uneventful(self) -> Bool {
  self is :counted(_, _, _)
    and @words_skipped() == 0
    and @words_left_out() == 0
    and not @has_warning()
}

pub fn Outcome.has_warning(self) -> Bool { not @warnings().is_empty() }

pub fn Outcome.warnings(self) -> List<Warning> {
  if self is :counted(_, _, warnings) { warnings } else { [] }
}
