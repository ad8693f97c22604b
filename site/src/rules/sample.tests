import ./collections { deal, true_counts }

// These are 8 forms, which take up 5 + 4 + 10 = 19 words.
const few: RareCounts = [5, 2, 0, 0, 0, 0, 0, 0, 0, 1]

fn check(words: Count, forms: Count) -> Sample { Sample(Counts { words, forms, rare: few }) }

test "rare forms may make up the whole collection, and no more" {
  expect check(19, 8).forms() == 8
  expect check(19, 7) fails Contradiction.too_many_rare_forms
  expect check(18, 8) fails Contradiction.too_many_rare_words
  expect check(19, 20) fails Contradiction.more_forms_than_words
}

test "each common form needs eleven words" {
  expect check(41, 10).words() == 41
  expect check(40, 10) fails Contradiction.too_few_words_for_common_forms
}

test "every word belongs to a form" { expect check(20, 8) fails Contradiction.words_without_forms }

test "an empty collection is refused" {
  expect Sample(Counts { words: 0, forms: 0, rare: [0; 10] }) fails Contradiction.no_words
}

test "the chance of a new form is the share of words that were seen once" {
  expect check(100, 10).chance_of_new() == 0.05
}

type FormNumber = Int where 0 <= it < 30
type Recording = List<FormNumber> where 1 <= it.size <= 12
type Collection = List<Recording> where 5 <= it.size <= 25

test "the true counts of any five or more recordings are accepted" (collection: Collection) {
  // With only two forms, most collections have one that's common.
  forms = each(2, 30)
  counts = true_counts(collection.map(recording => recording.map(word => word % forms)))
  expect Sample(counts else panic("every recording has a word")) succeeds
}

test "counts by recording are accepted exactly when a collection can be made that has them" {
  set_time_limit(120s)
  count: RecordingCount = each(5, 6, 9, 10, 11, 12, 24)
  var rare: RareCounts = [0; 10]
  rare[0] = each(0, 1, 2, 5)
  rare[each(1, 4, 5, 9)] = each(0, 1, 2)
  for forms in max(rare.sum() - 1, 0)..=rare.sum() + 2 {
    for unshared_words in 0..=7 {
      for words in 0..=52 {
        recordings = Recordings { count, unshared_words }
        counts = Counts { words, forms, rare, recordings }
        if true_counts(deal(counts, recordings)) == counts {
          expect Sample(counts) succeeds
        } else {
          expect Sample(counts) fails
        }
      }
    }
  }
}

test "a trillion recordings need a trillion words, and none of them repeated" {
  recordings = Recordings { count: max_count, unshared_words: 0 }
  counts = Counts { words: max_count, forms: 1, rare: [0; 10], recordings }
  expect Sample(counts) succeeds
  expect Sample(Counts { ..counts, words: max_count - 1 }) fails Contradiction.empty_recordings(
    recordings
  )
}
