// Shows that the check by recording lets nothing impossible through, by making up forms that have
// any counts that it accepts. None of this runs.
import ./sample { Counts, Recordings, is_possible }

// A form is said this many times in all, in this many recordings.
pub spec data Form { words: Int, spread: Int }

// Forms that pass this can be dealt round the recordings like cards, and will leave none empty.
pub spec fn fill(forms: [Form], recordings: Int) -> Bool {
  (every form in forms { 1 <= form.spread <= min(form.words, recordings) })
    and forms.sum(form => form.spread) >= recordings
}

pub proof fn accepted_counts_have_forms(counts: Counts, recordings: Recordings) {
  require counts.recordings == recordings and is_possible(counts)

  spec forms = made_up(counts, recordings)
  claim fill(forms, recordings.count)
  claim forms.size == counts.forms and forms.sum(form => form.words) == counts.words
  claim every i in 0..10 { found_in(forms, i + 1) == counts.rare[i] }
  claim unshared_words(forms) == recordings.unshared_words

  spec q = counts.rare
  prove forms_up_to(q, 10) == q[0] + q[1] + q[2] + q[3] + q[4] + q[5] + q[6] + q[7] + q[8] + q[9]
  prove places_up_to(q, 10)
    == (q[0] + 2 * q[1] + 3 * q[2] + 4 * q[3] + 5 * q[4])
      + (6 * q[5] + 7 * q[6] + 8 * q[7] + 9 * q[8] + 10 * q[9])
}

pub spec fn found_in(forms: [Form], spread: Int) -> Int {
  forms.count(form => form.spread == spread)
}

pub spec fn unshared_words(forms: [Form]) -> Int {
  forms.sum(form => if form.spread == 1 { form.words } else { 0 })
}

// Each form has the fewest words that it can, but for two that take up the rest.
pub spec fn made_up(counts: Counts, recordings: Recordings) -> [Form] {
  q = counts.rare
  common = counts.forms - forms_up_to(q, 10)
  spare = counts.words - recordings.unshared_words - (places_up_to(q, 10) - q[0]) - 11 * common
  rare = rare_forms(q, 10, recordings.unshared_words - q[0], if common > 0 { 0 } else { spare })
  if common <= 0 { return rare }
  rare
    + alike(common - 1, 11, 0)
    + [Form { words: 11 + spare, spread: min(11 + spare, recordings.count) }]
}

// The forms that are in up to `most` recordings.
spec fn rare_forms(q: [Int], most: Int, spare_unshared: Int, spare_shared: Int) -> [Form] {
  require 1 <= most <= q.size and (every count in q { count >= 0 })
  decreases most

  spec has_shared = forms_up_to(q, most) > q[0]
  claim result.size == forms_up_to(q, most) and result.size >= q[0]
  claim every form in result {
    1 <= form.spread <= most
      and q[form.spread - 1] > 0
      and (spare_unshared < 0 or spare_shared < 0 or form.words >= form.spread)
  }

  claim every i in 0..10 {
    found_in(result, i + 1) == if i < most { q[i] } else { 0 }
  }

  claim result.sum(form => form.spread) == places_up_to(q, most)
  claim result.sum(form => form.words)
    == places_up_to(q, most)
      + (if q[0] > 0 { spare_unshared } else { 0 })
      + (if has_shared { spare_shared } else { 0 })
  claim unshared_words(result) == if q[0] > 0 { q[0] + spare_unshared } else { 0 }

  if most == 1 { return alike(q[0], 1, spare_unshared) }
  rare_forms(q, most - 1, spare_unshared, if q[most - 1] > 0 { 0 } else { spare_shared })
    + alike(q[most - 1], most, spare_shared)
}

// The last of these takes the spare words.
spec fn alike(count: Int, spread: Int, spare: Int) -> [Form] {
  decreases count
  claim result.size == max(count, 0)
  claim every form in result {
    form.spread == spread and (spare < 0 or form.words >= spread)
  }

  claim result.sum(form => form.spread) == result.size * spread
  claim result.sum(form => form.words) == result.size * spread + if count > 0 { spare } else { 0 }
  claim unshared_words(result) == if spread == 1 and count > 0 { count + spare } else { 0 }
  claim every other in 1..=10 {
    found_in(result, other) == if other == spread { result.size } else { 0 }
  }

  if count <= 0 { return [] }
  alike(count - 1, spread, 0) + [Form { words: spread + spare, spread }]
}

spec fn forms_up_to(q: [Int], most: Int) -> Int {
  require 0 <= most <= q.size

  if most == 0 { 0 } else { forms_up_to(q, most - 1) + q[most - 1] }
}

// A form takes a place in each of its recordings.
spec fn places_up_to(q: [Int], most: Int) -> Int {
  require 0 <= most <= q.size

  if most == 0 { 0 } else { places_up_to(q, most - 1) + most * q[most - 1] }
}
