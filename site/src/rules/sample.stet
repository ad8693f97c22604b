// The counts that describe a collection, and the check that some collection could have them.
import json { Json }

// The two ways of counting the rare forms.
pub table Way  | label: Str {
  by_word      | "By word"
  by_recording | "By recording"
}

pub Way is Json

// A form is rare if it was seen this many times or fewer, and is otherwise common. By recording,
// it's seen once for each recording that has it, however often it's said there.
pub const rare_limit = 10

// A trillion words is some ten thousand years of speech.
pub const max_count = 1_000_000_000_000

pub type Count = Int where 0 <= it <= max_count

// Item 0 is the number of forms seen once, item 1 the number seen twice, and so on.
pub type RareCounts = [Count; rare_limit]

pub const min_recordings = 5

pub type RecordingCount = Count where it >= min_recordings

// A word is unshared if its form is found in only one recording.
pub data Recordings { count: RecordingCount, unshared_words: Count }

// What someone says about a collection, which may be impossible. The rare counts are by recording
// if `recordings` is given, and otherwise by word.
pub data Counts { words: Count, forms: Count, rare: RareCounts, recordings: Recordings? = none }

pub fn Counts.way(self) -> Way {
  if @recordings is none { :by_word } else { :by_recording }
}

// One collection's counts, from an example or a text. It may not be known by recording.
pub data BothWays { by_word: Counts, by_recording: Counts? = none }

pub fn BothWays.best_way(self) -> Way {
  if @by_recording is none { :by_word } else { :by_recording }
}

pub fn Counts.rare_forms(self) -> Int { @rare.sum(count => count) }

// By recording, this is the fewest words that the rare forms could take up.
pub fn Counts.rare_words(self) -> Int {
  var total = 0
  for i, count in @rare { total += (i + 1) * count }
  total
}

pub fn Counts.common_forms(self) -> Int { @forms - @rare_forms() }

pub fn Counts.common_words(self) -> Int { @words - @rare_words() }

// A form that's in several recordings needs a word in each.
pub fn Counts.fewest_shared_words(self) -> Int {
  @rare_words() - @rare[0] + @common_forms() * (rare_limit + 1)
}

// How many recordings could have a word each. A rare form is in a known number of them, but any
// spare word of a common form could be in one more.
pub fn Counts.most_recordings(self, unshared_words: Count) -> Int {
  if @common_forms() > 0 { @rare[0] + @words - unshared_words } else { @rare_words() }
}

pub type Contradiction =
  | no_words
  | more_forms_than_words
  | too_many_rare_forms
  | too_many_rare_words
  | too_few_words_for_common_forms
  | words_without_forms
  | in_too_many_recordings(Recordings, found_in: Int)
  | too_few_recordings_for_common_forms(Recordings)
  | more_unshared_than_words(Recordings)
  | too_few_unshared_words(Recordings)
  | unshared_words_without_forms(Recordings)
  | too_few_shared_words(Recordings)
  | shared_words_without_forms(Recordings)
  | empty_recordings(Recordings)

pub spec fn is_possible(counts: Counts) -> Bool {
  match counts.recordings {
    some(recordings) => is_possible_by_recording(counts, recordings)
    none => is_possible_by_word(counts)
  }
}

// These two spell the sums out, so that they share no arithmetic with the checks.
spec fn is_possible_by_word(counts: Counts) -> Bool {
  f = counts.rare
  forms_left = counts.forms - (f[0] + f[1] + f[2] + f[3] + f[4] + f[5] + f[6] + f[7] + f[8] + f[9])
  words_left = counts.words
    - (f[0] + 2 * f[1] + 3 * f[2] + 4 * f[3] + 5 * f[4])
    - (6 * f[5] + 7 * f[6] + 8 * f[7] + 9 * f[8] + 10 * f[9])

  counts.words > 0
    and forms_left >= 0
    and words_left >= 11 * forms_left
    and (forms_left > 0 or words_left == 0)
}

spec fn is_possible_by_recording(counts: Counts, recordings: Recordings) -> Bool {
  q = counts.rare
  forms_left = counts.forms - (q[0] + q[1] + q[2] + q[3] + q[4] + q[5] + q[6] + q[7] + q[8] + q[9])
  shared_words = counts.words - recordings.unshared_words
  rare_places = (2 * q[1] + 3 * q[2] + 4 * q[3] + 5 * q[4])
    + (6 * q[5] + 7 * q[6] + 8 * q[7] + 9 * q[8] + 10 * q[9])

  forms_left >= 0
    and (every i in 0..10 { q[i] == 0 or i + 1 <= recordings.count })
    and (forms_left == 0 or recordings.count >= 11)
    and recordings.unshared_words >= q[0]
    and (q[0] > 0 or recordings.unshared_words == 0)
    and shared_words >= rare_places + 11 * forms_left
    and (counts.forms > q[0] or shared_words == 0)
    and recordings.count <= q[0] + (if forms_left > 0 { shared_words } else { rare_places })
}

// Counts that have passed the check. Every estimate starts from one of these.
pub type Sample { pub readonly counts: Counts }
  claim is_possible(@counts)
  claim @counts.rare[0] <= @counts.forms and 1 <= @counts.forms <= @counts.words

pub fn Sample.new(counts: Counts) -> Sample fails Contradiction {
  claim succeeds == is_possible(counts)
  claim if succeeds { result.counts == counts }

  if counts.words == 0 { fail Contradiction.no_words }
  if counts.forms > counts.words { fail Contradiction.more_forms_than_words }
  if counts.common_forms() < 0 { fail Contradiction.too_many_rare_forms }
  match counts.recordings {
    some(recordings) => check_by_recording(counts, recordings)
    none => check_by_word(counts)
  }

  Sample { counts }
}

fn check_by_word(counts: Counts) {
  (forms, words) = (counts.common_forms(), counts.common_words())
  if words < 0 { fail Contradiction.too_many_rare_words }
  if words < forms * (rare_limit + 1) { fail Contradiction.too_few_words_for_common_forms }
  if forms == 0 and words > 0 { fail Contradiction.words_without_forms }
}

fn check_by_recording(counts: Counts, recordings: Recordings) {
  for i, forms in counts.rare {
    if forms > 0 and i + 1 > recordings.count {
      fail Contradiction.in_too_many_recordings(recordings, i + 1)
    }
  }

  if counts.common_forms() > 0 and recordings.count <= rare_limit {
    fail Contradiction.too_few_recordings_for_common_forms(recordings)
  }

  (in_one, unshared) = (counts.rare[0], recordings.unshared_words)
  if unshared > counts.words { fail Contradiction.more_unshared_than_words(recordings) }
  if unshared < in_one { fail Contradiction.too_few_unshared_words(recordings) }
  if in_one == 0 and unshared > 0 { fail Contradiction.unshared_words_without_forms(recordings) }

  shared = counts.words - unshared
  if shared < counts.fewest_shared_words() { fail Contradiction.too_few_shared_words(recordings) }
  if in_one == counts.forms and shared > 0 {
    fail Contradiction.shared_words_without_forms(recordings)
  }

  if recordings.count > counts.most_recordings(unshared) {
    fail Contradiction.empty_recordings(recordings)
  }
}

pub fn Sample.words(self) -> Count { @counts.words }

pub fn Sample.forms(self) -> Count { @counts.forms }

pub fn Sample.seen_once(self) -> Count { @counts.rare[0] }

pub fn Sample.way(self) -> Way { @counts.way() }

// The words that would have been new, had their word or their recording come last.
pub fn Sample.uncovered_words(self) -> Count {
  claim result == match @counts.recordings {
    some(recordings) => recordings.unshared_words
    none => @counts.rare[0]
  }

  claim @counts.rare[0] <= result <= @counts.words

  @counts.recordings?.unshared_words else @seen_once()
}

// The chance that the next word is a new form, by Good and Turing's estimate.
pub fn Sample.chance_of_new(self) -> F64 { F64(@uncovered_words()) / F64(@words()) }
