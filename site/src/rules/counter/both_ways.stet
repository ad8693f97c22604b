// Turns the running count into the counts that the form asks for, by word and by recording.
import ../forecast { Forecast }
import ../sample { BothWays, Count, Counts, RecordingCount, Recordings, is_possible, rare_limit }
import ./occurrences { Occurrences }

// How many times a form has been seen.
type Frequency = Count where it >= 1

pub fn count_both_ways(heard: Occurrences) -> BothWays {
  claim (result.by_recording is none) == (heard.recordings < 5)
  claim result.by_word.forms == heard.frequencies.size
  claim result.by_word.recordings is none
    and (heard.frequencies.is_empty() or is_possible(result.by_word))
  claim if result.by_recording is some(counts) {
    is_possible(counts)
      and counts.words == result.by_word.words
      and counts.forms == result.by_word.forms
      and counts.recordings is some(recordings)
      and recordings.count == heard.recordings
      and recordings.unshared_words >= result.by_word.rare[0]
  }

  by_word = count_frequencies(heard.frequencies.map(times => Frequency(times)))
  recordings = RecordingCount.of(heard.recordings) else return BothWays { by_word }
  BothWays { by_word, by_recording: count_spreads(heard.frequencies, heard.spreads, recordings) }
}

// Counting by recording never makes a collection look better covered than counting by word does.
pub proof fn coverage_by_recording_is_no_higher(
  heard: Occurrences,
  by_word: Forecast,
  by_recording: Forecast,
) {
  claim if count_both_ways(heard) returns counts
      and by_word.sample.counts == counts.by_word
      and counts.by_recording == by_recording.sample.counts {
    by_recording.coverage_today() <= by_word.coverage_today()
  }
}

fn count_frequencies(frequencies: [Frequency]) -> Counts {
  claim result.words == frequencies.sum(times => times) and result.forms == frequencies.size
  claim every i in 0..rare_limit { result.rare[i] == frequencies.count(times => times == i + 1) }

  // Nobody is turned away for giving the true counts of a real collection.
  claim frequencies.is_empty() or is_possible(result)

  var counts = Counts { words: 0, forms: 0, rare: [0; rare_limit] }
  for times in frequencies {
    counts.words += times
    counts.forms += 1
    if times <= rare_limit { counts.rare[times - 1] += 1 }
  }

  counts
}

// Form i is said `frequencies[i]` times in all, in `spreads[i]` of the recordings.
fn count_spreads(frequencies: [Count], spreads: [Count], count: RecordingCount) -> Counts {
  proved require frequencies.size == spreads.size and spreads.sum() >= count
  proved require every i in 0..spreads.size { 1 <= spreads[i] <= min(frequencies[i], count) }
  claim result.words == frequencies.sum() and result.forms == spreads.size
  claim every i in 0..rare_limit { result.rare[i] == spreads.count(spread => spread == i + 1) }
  claim result.recordings is some(recordings)
    and recordings.count == count
    and recordings.unshared_words >= frequencies.count(times => times == 1)

  // Nobody is turned away for giving the true counts of five or more recordings.
  claim is_possible(result)

  var counts = Counts { words: 0, forms: 0, rare: [0; rare_limit] }, unshared_words: Count = 0
  for i, spread in spreads {
    invariant are_possible_so_far(counts, unshared_words, count, spreads[..i].sum())

    counts.words += frequencies[i]
    counts.forms += 1
    if spread <= rare_limit { counts.rare[spread - 1] += 1 }
    if spread == 1 { unshared_words += frequencies[i] }
  }

  Counts { ..counts, recordings: Recordings { count, unshared_words } }
}

// `places` is the sum of the spreads.
spec fn are_possible_so_far(counts: Counts, unshared: Int, recordings: Int, places: Int) -> Bool {
  q = counts.rare
  common = counts.forms - (q[0] + q[1] + q[2] + q[3] + q[4] + q[5] + q[6] + q[7] + q[8] + q[9])
  rare_places = (q[0] + 2 * q[1] + 3 * q[2] + 4 * q[3] + 5 * q[4])
    + (6 * q[5] + 7 * q[6] + 8 * q[7] + 9 * q[8] + 10 * q[9])

  common >= 0
    and (every i in 0..10 { q[i] == 0 or i < recordings })
    and rare_places + 11 * common <= places <= q[0] + counts.words - unshared
    and (if common == 0 { places == rare_places } else { recordings >= 11 })
    and unshared >= q[0]
    and (q[0] > 0 or unshared == 0)
    and (counts.forms > q[0] or unshared == counts.words)
}
