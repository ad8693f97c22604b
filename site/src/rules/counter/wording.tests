import ./made_up_texts { set_down, vocabulary, words_of }
import ./repeats { words_to_count }
import ./tally { Tally, add_text, frequencies_in }

fn forms_in(text: Str) -> List<Text> {
  var ids = Map<Text, FormId>(), known = KnownRuns()
  _ = wording_of(with_line_feeds(text), edit ids, edit known)
  ids.keys()
}

test "case, punctuation and the way an accent is stored don't make a new form" {
  expect forms_in("„Þú,“ ÞÚ… þu\u{301}!\r\nþú") == ["þú"]
  expect forms_in("o'er O’er 'o'er'") == ["o'er"]
}

test "inflections and accented letters do make new forms" {
  expect forms_in("hestur hest hesti hests a á").size == 6
}

test "a hyphen joins a word, but a dash is no word" {
  expect forms_in("Suður-Afríka - já—nei -- 1944") == ["suður-afríka", "já", "nei", "1944"]
}

test "a soft hyphen doesn't split a word, but a no-break space does" {
  expect forms_in("\u{feff}orða\u{ad}forði\u{a0}orðaforði") == ["orðaforði"]
}

test "a dash that's typed as two hyphens parts two words" {
  expect forms_in("já--nei") == ["já", "nei"]
}

test "a word processor's hyphens and ligatures don't make new forms, and nor does an emoji" {
  expect forms_in("Suður\u{2011}Afríka ﬁskur ❤\u{fe0f}") == ["suður-afríka", "fiskur"]
}

test "the forms are the words that were said, however they're set down" (
  said: List<(u8, u8)>,
  changes: List<u8>,
) {
  var expected = Map<Text, Int>()
  for word in words_to_count(words_of(said), []) {
    expected.get_or_insert(vocabulary[word], 0) += 1
  }

  var tally = Tally()
  _ = add_text(edit tally, set_down(said, changes))
  expect tally.occurrences.frequencies.size == expected.size
  for form, times in expected {
    expect tally.occurrences.frequencies[tally.ids[form]] == times
  }
}
