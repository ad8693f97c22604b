// These are 8 forms, which take up 5 + 4 + 10 = 19 words.
const few: RareCounts = [5, 2, 0, 0, 0, 0, 0, 0, 0, 1]

fn check(words: Count, forms: Count) -> Sample { Sample(Counts { words, forms, rare: few }) }

test "rare forms may make up the whole collection, and no more" {
  expect check(19, 8).forms() == 8
  expect check(19, 7) fails Contradiction.too_many_rare_forms
  expect check(18, 8) fails Contradiction.too_many_rare_words
  expect check(19, 20) fails Contradiction.more_forms_than_words
}

test "each common form needs eleven words" {
  expect check(41, 10).words() == 41
  expect check(40, 10) fails Contradiction.too_few_words_for_common_forms
}

test "every word belongs to a form" { expect check(20, 8) fails Contradiction.words_without_forms }

test "an empty collection is refused" {
  expect Sample(Counts { words: 0, forms: 0, rare: [0; 10] }) fails Contradiction.no_words
}

test "the chance of a new form is the share of words that were seen once" {
  expect check(100, 10).chance_of_new() == 0.05
}
