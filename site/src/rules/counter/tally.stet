// Counts the words in transcripts, for someone who has the text and not the figures. This takes
// each text through the counter's steps in order, and each step has a file of its own.
import ./document { Document }
import ./formats { format_of }
import ./known_runs { KnownRuns }
import ./labels { LabelFinder }
import ./markup { Parted }
import ./occurrences { Occurrences }
import ./outcome { Outcome, Warning }
import ./repeats { FormId, History }
import ./versions { VersionFinder }
import ./wording { Wording, count_words, with_line_feeds, wording_of }

// All that's known of the texts so far. `wordings` has each text's words, to know a copy by.
pub type Tally {
  pub readonly skips_markup: Bool,
  pub readonly occurrences: Occurrences = Occurrences(),
  ids: Map<Text, FormId> = Map(),
  wordings: Set<List<FormId>> = Set(),
  history: History = History(),
  label_finder: LabelFinder = LabelFinder(),
  version_finder: VersionFinder = VersionFinder(),
}
  // Each form that's been met is among the occurrences, and so is counted at least once.
  claim @occurrences.frequencies.size == @ids.size
  claim every id in @history.words { id < @ids.size }
  claim every wording in @wordings {
    every id in wording { id < @ids.size }
  }

const typical_word_bytes = 7

pub fn Tally.new(skips_markup: Bool = false) -> Tally { Tally { skips_markup } }

// Counts the documents in order, and returns what became of each.
pub fn Tally.add(edit self, documents: [Document]) -> List<Outcome> {
  // A guess at the words saves rebuilding the history's table as each file comes.
  @history.make_room(documents.sum(document => document.bytes()) / typical_word_bytes)

  // The known runs only save time, and are shared by these documents and then dropped. The tally is
  // copied whenever the pasted text changes, so they'd be copied too if it kept them.
  var known = KnownRuns()
  var outcomes = List<Outcome>()
  for document in documents {
    outcomes.push(match document.contents {
      :text(text) => @count(document.name, text, edit known)
      :not_utf8 => :not_utf8
      :unreadable => :unreadable
    })
  }

  outcomes
}

fn Tally.count(edit self, name: Str, text: Str, edit known: KnownRuns) -> Outcome {
  if format_of(text) is some(format) { return :code(format) }

  lines = with_line_feeds(text)
  parted = if @skips_markup { markup.part(lines) } else { Parted { speech: lines } }
  skipped = count_words(parted.markup)
  wording = wording_of(parted.speech, edit @ids, edit known)
  words = wording.words
  if words.is_empty() and skipped > 0 { return :only_markup(skipped) }

  // A copy or a repeat would turn every form that was seen once into one that was seen twice.
  if not words.is_empty() and not @wordings.add(words) { return :whole_copy(words.size, skipped) }
  is_repeated = @history.add(words)
  @occurrences.add(words, is_repeated, @ids.size)

  words_lost = is_repeated.count(is_lost => is_lost)
  :counted(words_lost, skipped, @find_warnings(name, wording, words_lost))
}

fn Tally.find_warnings(edit self, name: Str, wording: Wording, words_lost: Int) -> List<Warning> {
  var warnings = List<Warning>()
  labels = @label_finder.find(wording.line_starts).map(id => copy @ids.key_at(id))
  if not labels.is_empty() { warnings.push(:labels(labels)) }

  // A text that's all repeats adds nothing, so there's no harm in keeping it.
  if words_lost < wording.words.size and @version_finder.add(name, wording.words) is some(earlier) {
    warnings.push(:version_of(earlier))
  }

  warnings
}
