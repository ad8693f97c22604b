// The counts that describe a collection, and the check that some collection could have them.

// A form is rare if it was seen this many times or fewer, and is otherwise common.
pub const rare_limit = 10

// A trillion words is some ten thousand years of speech.
pub const max_count = 1_000_000_000_000

pub type Count = Int where 0 <= it <= max_count

// Item 0 is the number of forms seen once, item 1 the number seen twice, and so on.
pub type RareCounts = [Count; rare_limit]

// What someone says about a collection, which may be impossible.
pub data Counts { words: Count, forms: Count, rare: RareCounts }

pub fn Counts.rare_forms(self) -> Int { @rare.sum(count => count) }

pub fn Counts.rare_words(self) -> Int {
  var total = 0
  for i, count in @rare { total += (i + 1) * count }
  total
}

pub fn Counts.common_forms(self) -> Int { @forms - @rare_forms() }

pub fn Counts.common_words(self) -> Int { @words - @rare_words() }

pub type Contradiction =
  | no_words
  | more_forms_than_words
  | too_many_rare_forms
  | too_many_rare_words
  | too_few_words_for_common_forms
  | words_without_forms

// This spells the sums out, so that it shares no arithmetic with the check.
pub spec fn is_possible(counts: Counts) -> Bool {
  f = counts.rare
  forms_left = counts.forms - (f[0] + f[1] + f[2] + f[3] + f[4] + f[5] + f[6] + f[7] + f[8] + f[9])
  words_left = counts.words
    - (f[0] + 2 * f[1] + 3 * f[2] + 4 * f[3] + 5 * f[4])
    - (6 * f[5] + 7 * f[6] + 8 * f[7] + 9 * f[8] + 10 * f[9])

  counts.words > 0
    and forms_left >= 0
    and words_left >= 11 * forms_left
    and (forms_left > 0 or words_left == 0)
}

// Counts that have passed the check. Every estimate starts from one of these.
pub type Sample { pub readonly counts: Counts }
  claim is_possible(@counts)
  claim @counts.rare[0] <= @counts.forms and 1 <= @counts.forms <= @counts.words

pub fn Sample.new(counts: Counts) -> Sample fails Contradiction {
  claim succeeds == is_possible(counts)
  claim if succeeds { result.counts == counts }

  if counts.words == 0 { fail Contradiction.no_words }
  if counts.forms > counts.words { fail Contradiction.more_forms_than_words }

  (forms, words) = (counts.common_forms(), counts.common_words())
  if forms < 0 { fail Contradiction.too_many_rare_forms }
  if words < 0 { fail Contradiction.too_many_rare_words }
  if words < forms * (rare_limit + 1) { fail Contradiction.too_few_words_for_common_forms }
  if forms == 0 and words > 0 { fail Contradiction.words_without_forms }
  Sample { counts }
}

pub fn Sample.words(self) -> Count { @counts.words }

pub fn Sample.forms(self) -> Count { @counts.forms }

pub fn Sample.seen_once(self) -> Count { @counts.rare[0] }

// The chance that the next word is a new form, by Good and Turing's estimate.
pub fn Sample.chance_of_new(self) -> F64 { F64(@seen_once()) / F64(@words()) }
