// Counts the words in transcripts, for someone who has the text and not the figures.
import ../sample { BothWays }
import ./both_ways { count_both_ways }
import ./formats { format_of }
import ./known_runs { KnownRuns }
import ./labels { LabelFinder }
import ./markup { Parted }
import ./occurrences { Occurrences }
import ./outcome { Outcome, Warning }
import ./repeats { FormId, History }
import ./versions { VersionFinder }
import ./wording { Wording, count_words, with_line_feeds, wording_of }

// All that's known of the texts so far. `wordings` has each text's words, to know a copy by.
pub type Tally {
  pub readonly skips_markup: Bool,
  pub readonly occurrences: Occurrences = Occurrences(),
  ids: Map<Text, FormId> = Map(),
  wordings: Set<List<FormId>> = Set(),
  history: History = History(),
  label_finder: LabelFinder = LabelFinder(),
  version_finder: VersionFinder = VersionFinder(),
  texts_added: Int = 0,
}
  // Each form that's been met is among the occurrences, and so is counted at least once.
  claim @occurrences.frequencies.size == @ids.size
  claim every id in @history.words { id < @ids.size }
  claim every wording in @wordings {
    every id in wording { id < @ids.size }
  }

// What came of reading a file. A folder is unreadable.
pub type Contents = text(Text) | not_utf8 | unreadable

pub fn Contents.bytes(self) -> Int {
  if self is :text(text) { text.size } else { 0 }
}

const typical_word_bytes = 7

pub fn Tally.new(skips_markup: Bool = false) -> Tally { Tally { skips_markup } }

pub fn Tally.add_texts(edit self, texts: [Contents]) -> List<Outcome> {
  // A guess at the words saves rebuilding the history's table as each file comes.
  @history.make_room(texts.sum(text => text.bytes()) / typical_word_bytes)

  // The known runs only save time, and are shared by these texts and then dropped. The tally is
  // copied whenever the pasted text changes, so they'd be copied too if it kept them.
  var known = KnownRuns()
  var outcomes = List<Outcome>()
  for text in texts {
    outcomes.push(match text {
      :text(readable) => @add(readable, edit known)
      :not_utf8 => :not_utf8
      :unreadable => :unreadable
    })

    @texts_added += 1
  }

  outcomes
}

pub fn Tally.add_text(edit self, text: Str) -> Outcome {
  var known = KnownRuns()
  outcome = @add(text, edit known)
  @texts_added += 1
  outcome
}

fn Tally.add(edit self, text: Str, edit known: KnownRuns) -> Outcome {
  if format_of(text) is some(format) { return :code(format) }

  lines = with_line_feeds(text)
  parted = if @skips_markup { markup.part(lines) } else { Parted { speech: lines } }
  skipped = count_words(parted.markup)
  Wording { words, line_starts } = wording_of(parted.speech, edit @ids, edit known)
  if words.is_empty() and skipped > 0 { return :only_markup(skipped) }

  // A copy or a repeat would turn every form that was seen once into one that was seen twice.
  if not words.is_empty() and not @wordings.add(words) { return :whole_copy(words.size, skipped) }
  is_repeated = @history.add(words)
  @occurrences.add(words, is_repeated, @ids.size)

  words_lost = is_repeated.count(is_lost => is_lost)
  var warnings = List<Warning>()
  labels = @label_finder.find(line_starts).map(id => copy @ids.key_at(id))
  if not labels.is_empty() { warnings.push(:labels(labels)) }

  // A text that's all repeats adds nothing, so there's no harm in keeping it.
  if words_lost < words.size and @version_finder.add(@texts_added, words) is some(earlier) {
    warnings.push(:version_of(earlier))
  }

  :counted(words_lost, skipped, warnings)
}

pub fn Tally.both_ways(self) -> BothWays {
  claim result == count_both_ways(@occurrences)

  // Leaving out repeats loses no form.
  claim result.by_word.forms == @ids.size

  count_both_ways(@occurrences)
}
