// The counts as they stand in the form, and what to say when they can't be used.
import json { Json }
import ./numbers
import ./sample {
  BothWays, Contradiction, Count, Counts, RecordingCount, Recordings, Sample, Way, is_possible,
  min_recordings, rare_limit,
}

// The two ways share the totals. `rare` has the counts by word.
pub data TypedCounts {
  words: Text = "",
  forms: Text = "",
  rare: [Text; rare_limit] = [""; rare_limit],
  by_recording: TypedRecordings = TypedRecordings {},
}

pub data TypedRecordings {
  recordings: Text = "",
  unshared_words: Text = "",
  rare: [Text; rare_limit] = [""; rare_limit],
}

pub TypedCounts is Json
pub TypedRecordings is Json

pub type Reading =
  | unfinished(blanks: Int)
  | unreadable
  | too_few_recordings
  | impossible(counts: Counts, reason: Contradiction)
  | accepted(Sample)

pub fn written(counts: Counts) -> TypedCounts {
  var typed = TypedCounts { words: counts.words.with_commas(), forms: counts.forms.with_commas() }
  for i, count in counts.rare { typed.rare[i] = count.with_commas() }
  typed
}

pub fn written_both_ways(counts: BothWays) -> TypedCounts {
  var typed = written(counts.by_word)
  if counts.by_recording is some(known) and known.recordings is some(recordings) {
    typed.by_recording = TypedRecordings {
      recordings: recordings.count.with_commas(),
      unshared_words: recordings.unshared_words.with_commas(),
      rare: written(known).rare,
    }
  }

  typed
}

pub fn how_often(times: Int) -> Text {
  match times {
    1 => "Once"
    2 => "Twice"
    else => "{times} times"
  }
}

pub fn read_count(typed: Str) -> Count? { Count.of(try numbers.read_whole(typed)) }

pub fn count_problem(typed: Str) -> Text? {
  if typed.is_blank() or read_count(typed) is not none { return none }
  "Enter a whole number, from 0 to a trillion."
}

pub fn read_recordings(typed: Str) -> RecordingCount? { RecordingCount.of(try read_count(typed)) }

pub fn recordings_problem(typed: Str) -> Text? {
  if typed.is_blank() or read_recordings(typed) is not none { return none }
  "Enter a whole number. It takes {min_recordings} or more, up to a trillion."
}

pub fn TypedCounts.rare_counts(self, way: Way) -> [Text; rare_limit] {
  claim result == if way is :by_word { @rare } else { @by_recording.rare }

  match way {
    :by_word => @rare
    :by_recording => @by_recording.rare
  }
}

pub fn TypedCounts.counts(self, way: Way) -> Counts? {
  // Each count comes from its own field, and none is made up for a field that can't be read.
  claim if result is some(found) {
    read_count(@words) == found.words
      and read_count(@forms) == found.forms
      and every i in 0..rare_limit { read_count(@rare_counts(way)[i]) == found.rare[i] }
  } else {
    read_count(@words) is none
      or read_count(@forms) is none
      or (any i in 0..rare_limit { read_count(@rare_counts(way)[i]) is none })
      or (way is :by_recording and @by_recording.totals() is none)
  }

  claim if result is some(found) {
    found.way() == way and (way is :by_word or found.recordings == @by_recording.totals())
  }

  var counts = Counts {
    words: try read_count(@words),
    forms: try read_count(@forms),
    rare: [0; rare_limit],
  }

  for i, typed in @rare_counts(way) { counts.rare[i] = try read_count(typed) }
  if way is :by_recording { counts.recordings = try @by_recording.totals() }
  counts
}

fn TypedRecordings.totals(self) -> Recordings? {
  claim if result is some(found) {
    read_count(@recordings) == some(found.count)
      and read_count(@unshared_words) == found.unshared_words
  } else {
    (read_count(@recordings) else 0) < 5 or read_count(@unshared_words) is none
  }

  Recordings {
    count: try read_recordings(@recordings),
    unshared_words: try read_count(@unshared_words),
  }
}

// A blank isn't taken for a zero, since a half-filled form would then give a plausible wrong
// answer.
pub fn TypedCounts.reading(self, way: Way) -> Reading {
  claim if result is :accepted(found) { @counts(way) == found.counts }
  claim (result is :accepted(_)) == (@counts(way) is some(entered) and is_possible(entered))
  claim (result is :impossible(_, _))
    == (@counts(way) is some(entered) and not is_possible(entered))

  counts = @counts(way) else {
    var fields: List<Text> = [@words, @forms]
    fields.extend(@rare_counts(way))
    if way is :by_recording {
      if read_count(@by_recording.recordings) is some(count) and count < min_recordings {
        return :too_few_recordings
      }

      fields.extend([@by_recording.recordings, @by_recording.unshared_words])
    }

    if fields.any(typed => count_problem(typed) is not none) { return :unreadable }
    return :unfinished(fields.count(typed => typed.is_blank()))
  }

  :accepted(Sample(counts) catch reason { return :impossible(counts, reason) })
}

pub fn explain(counts: Counts, reason: Contradiction) -> Text {
  (words, forms) = (counts.words.with_noun("word"), counts.forms.with_noun("distinct form"))
  rare_words = counts.rare_words().with_noun("word")
  match reason {
    :no_words => "A collection needs at least one word."
    :more_forms_than_words => "A collection of {words} can't hold {forms}."
    :too_many_rare_forms => "The rare counts add up to {counts.rare_forms().with_noun("form")}, but the collection has only {forms}."
    :too_many_rare_words =>
      "The rare forms alone take up {rare_words}, but the collection has only {words}."
    :too_few_words_for_common_forms => {
      needed = counts.rare_words() + counts.common_forms() * (rare_limit + 1)
      "The rare counts leave {counts.common_forms().with_noun("form")} seen 11 times or more. "
        + "That takes at least {needed.with_commas()} words in all, but the collection has only {words}."
    }
    :words_without_forms => "The rare counts include every form, yet they explain only {rare_words} of the collection's {counts.words.with_commas()}."
    :in_too_many_recordings(recordings, found_in) => "No form can be found in {found_in} recordings, since the collection has only {recordings.count}."
    :too_few_recordings_for_common_forms(recordings) => "The rare counts leave {counts.common_forms().with_noun("form")} found in 11 or more recordings, but the collection has only {recordings.count}."
    :more_unshared_than_words(recordings) =>
      "A collection of {words} can't hold {unshared(recordings)}."
    :too_few_unshared_words(recordings) => "Each form that's found in one recording needs an unshared word. That takes {counts.rare[0].with_commas()}, but the collection has {unshared(recordings)}."
    :unshared_words_without_forms(recordings) =>
      "No form is found in just one recording, so the collection can't have {unshared(recordings)}."
    :too_few_shared_words(recordings) => "The forms found in several recordings take at least {counts.fewest_shared_words().with_noun("word")}, "
      + "but the unshared words leave them {(counts.words - recordings.unshared_words).with_commas()}."
    :shared_words_without_forms(recordings) => "Every form is found in just one recording, so all {words} must be unshared, and not {recordings.unshared_words.with_commas()}."
    :empty_recordings(recordings) => "Every recording needs a word, but these counts can fill only {counts.most_recordings(recordings.unshared_words).with_commas()} of the {recordings.count.with_commas()}."
  }
}

fn unshared(recordings: Recordings) -> Text { recordings.unshared_words.with_noun("unshared word") }
