// Counts the words in transcripts, for someone who has the text and not the figures.
import ../forecast { Forecast }
import ../sample { BothWays, Count, Counts, RecordingCount, Recordings, is_possible, rare_limit }
import ./formats { format_of }
import ./known_runs { KnownRuns }
import ./labels { LabelFinder }
import ./markup { Parted }
import ./outcome { Outcome, Warning }
import ./repeats { FormId, History }
import ./versions { VersionFinder }
import ./wording { Wording, count_words, with_line_feeds, wording_of }

// How many times a form has been seen.
pub type Frequency = Count where it >= 1

// The three lists have an item for each form, at its id. A form's spread is the number of
// recordings that it's in, and `last_heard` has the latest of them, counting from 1.
pub type Tally {
  pub readonly skips_markup: Bool,
  ids: Map<Text, FormId> = Map(),
  frequencies: List<Count> = [],
  spreads: List<Count> = [],
  last_heard: List<Count> = [],
  pub readonly recordings: Count = 0,
  wordings: Set<List<FormId>> = Set(),
  history: History = History(),
  label_finder: LabelFinder = LabelFinder(),
  version_finder: VersionFinder = VersionFinder(),
  texts_added: Int = 0,
}
  // Leaving out repeats loses no form: each one that's been met is counted at least once.
  claim @frequencies.size == @ids.size
  claim every times in @frequencies { times >= 1 }
  claim every id in @history.words { id < @ids.size }
  claim every wording in @wordings {
    every id in wording { id < @ids.size }
  }
  // A form has a word in each of its recordings, and every recording has a form.
  claim @spreads.size == @ids.size and @last_heard.size == @ids.size
  claim every id in 0..@ids.size {
    1 <= @spreads[id] <= @frequencies[id] and @spreads[id] <= @last_heard[id] <= @recordings
  }
  claim @spreads.sum() >= @recordings

// What came of reading a file. A folder is unreadable.
pub type Contents = text(Text) | not_utf8 | unreadable

pub fn Contents.bytes(self) -> Int {
  if self is :text(text) { text.size } else { 0 }
}

const typical_word_bytes = 7

pub fn Tally.new(skips_markup: Bool = false) -> Tally { Tally { skips_markup } }

pub fn Tally.add_texts(edit self, texts: [Contents]) -> List<Outcome> {
  // A guess at the words saves rebuilding the history's table as each file comes.
  @history.make_room(texts.sum(text => text.bytes()) / typical_word_bytes)

  // The known runs only save time, and are shared by these texts and then dropped. The tally is
  // copied whenever the pasted text changes, so they'd be copied too if it kept them.
  var known = KnownRuns()
  var outcomes = List<Outcome>()
  for text in texts {
    outcomes.push(match text {
      :text(readable) => @add(readable, edit known)
      :not_utf8 => :not_utf8
      :unreadable => :unreadable
    })

    @texts_added += 1
  }

  outcomes
}

pub fn Tally.add_text(edit self, text: Str) -> Outcome {
  var known = KnownRuns()
  outcome = @add(text, edit known)
  @texts_added += 1
  outcome
}

fn Tally.add(edit self, text: Str, edit known: KnownRuns) -> Outcome {
  if format_of(text) is some(format) { return :code(format) }

  lines = with_line_feeds(text)
  parted = if @skips_markup { markup.part(lines) } else { Parted { speech: lines } }
  @add_speech(parted.speech, count_words(parted.markup), edit known)
}

// A copy or a repeat would turn every form that was seen once into one that was seen twice.
fn Tally.add_speech(edit self, text: Str, skipped: Int, edit known: KnownRuns) -> Outcome {
  Wording { words: wording, line_starts } = wording_of(text, edit @ids, edit known)
  if wording.is_empty() and skipped > 0 { return :only_markup(skipped) }
  if not wording.is_empty() and not @wordings.add(wording) {
    return :whole_copy(wording.size, skipped)
  }

  @frequencies.grow_by(@ids.size - @frequencies.size, 0)
  @spreads.grow_by(@ids.size - @spreads.size, 0)
  @last_heard.grow_by(@ids.size - @last_heard.size, 0)
  is_repeated = @history.add(wording)
  recording = @recordings + 1
  for i, id in wording {
    invariant every earlier in 0..(old @ids).size { @frequencies[earlier] >= 1 }
    invariant every earlier in wording[..i] {
      earlier < @frequencies.size and @frequencies[earlier] >= 1
    }

    invariant recording - 1 <= @recordings <= recording and @spreads.sum() >= @recordings
    invariant every form in 0..@ids.size {
      @spreads[form] <= @frequencies[form]
        and @spreads[form] <= @last_heard[form] <= @recordings
        and (@last_heard[form] == 0 or @spreads[form] >= 1)
        and (@frequencies[form] == 0 or @spreads[form] >= 1)
    }

    if is_repeated[i] { continue }
    @frequencies[id] += 1
    if @last_heard[id] < recording {
      @last_heard[id] = recording
      @spreads[id] += 1

      // A text only becomes a recording once one of its words is counted.
      @recordings = recording
    }
  }

  var warnings = List<Warning>()
  labels = @label_finder.find(line_starts).map(id => copy @ids.key_at(id))
  if not labels.is_empty() { warnings.push(:labels(labels)) }

  // A text that's all repeats adds nothing, so there's no harm in keeping it.
  if @recordings == recording and @version_finder.add(@texts_added, wording) is some(earlier) {
    warnings.push(:version_of(earlier))
  }

  :counted(is_repeated.count(is_lost => is_lost), skipped, warnings)
}

pub fn Tally.counts(self) -> Counts {
  claim result.forms == @ids.size
  claim @ids.is_empty() or is_possible(result)

  count_frequencies(@frequencies.map(times => Frequency(times)))
}

pub fn Tally.both_ways(self) -> BothWays {
  claim (result.by_recording is none) == (@recordings < 5)
  claim result.by_word.recordings is none and (@ids.is_empty() or is_possible(result.by_word))
  claim if result.by_recording is some(counts) {
    is_possible(counts)
      and counts.words == result.by_word.words
      and counts.forms == result.by_word.forms
      and counts.recordings is some(recordings)
      and recordings.count == @recordings
      and recordings.unshared_words >= result.by_word.rare[0]
  }

  by_word = @counts()
  recordings = RecordingCount.of(@recordings) else return BothWays { by_word }
  BothWays { by_word, by_recording: count_spreads(@frequencies, @spreads, recordings) }
}

// Counting by recording never makes a collection look better covered than counting by word does.
pub proof fn coverage_by_recording_is_no_higher(
  tally: Tally,
  by_word: Forecast,
  by_recording: Forecast,
) {
  claim if tally.both_ways() returns counts
      and by_word.sample.counts == counts.by_word
      and counts.by_recording == by_recording.sample.counts {
    by_recording.coverage_today() <= by_word.coverage_today()
  }
}

pub fn count_frequencies(frequencies: [Frequency]) -> Counts {
  claim result.words == frequencies.sum(times => times) and result.forms == frequencies.size
  claim every i in 0..rare_limit { result.rare[i] == frequencies.count(times => times == i + 1) }

  // Nobody is turned away for giving the true counts of a real collection.
  claim frequencies.is_empty() or is_possible(result)

  var counts = Counts { words: 0, forms: 0, rare: [0; rare_limit] }
  for times in frequencies {
    counts.words += times
    counts.forms += 1
    if times <= rare_limit { counts.rare[times - 1] += 1 }
  }

  counts
}

// Form i is said `frequencies[i]` times in all, in `spreads[i]` of the recordings.
fn count_spreads(frequencies: [Count], spreads: [Count], count: RecordingCount) -> Counts {
  proved require frequencies.size == spreads.size and spreads.sum() >= count
  proved require every i in 0..spreads.size { 1 <= spreads[i] <= min(frequencies[i], count) }
  claim result.words == frequencies.sum() and result.forms == spreads.size
  claim every i in 0..rare_limit { result.rare[i] == spreads.count(spread => spread == i + 1) }
  claim result.recordings is some(recordings)
    and recordings.count == count
    and recordings.unshared_words >= frequencies.count(times => times == 1)

  // Nobody is turned away for giving the true counts of five or more recordings.
  claim is_possible(result)

  var counts = Counts { words: 0, forms: 0, rare: [0; rare_limit] }, unshared_words: Count = 0
  for i, spread in spreads {
    invariant are_possible_so_far(counts, unshared_words, count, spreads[..i].sum())

    counts.words += frequencies[i]
    counts.forms += 1
    if spread <= rare_limit { counts.rare[spread - 1] += 1 }
    if spread == 1 { unshared_words += frequencies[i] }
  }

  Counts { ..counts, recordings: Recordings { count, unshared_words } }
}

// `places` is the sum of the spreads.
spec fn are_possible_so_far(counts: Counts, unshared: Int, recordings: Int, places: Int) -> Bool {
  q = counts.rare
  common = counts.forms - (q[0] + q[1] + q[2] + q[3] + q[4] + q[5] + q[6] + q[7] + q[8] + q[9])
  rare_places = (q[0] + 2 * q[1] + 3 * q[2] + 4 * q[3] + 5 * q[4])
    + (6 * q[5] + 7 * q[6] + 8 * q[7] + 9 * q[8] + 10 * q[9])

  common >= 0
    and (every i in 0..10 { q[i] == 0 or i < recordings })
    and rare_places + 11 * common <= places <= q[0] + counts.words - unshared
    and (if common == 0 { places == rare_places } else { recordings >= 11 })
    and unshared >= q[0]
    and (q[0] > 0 or unshared == 0)
    and (counts.forms > q[0] or unshared == counts.words)
}
