// The files in the counter. Their texts are kept, since what one loses as a copy or a repeat may
// count again once an earlier one is removed.
import ../sample { BothWays }
import ./outcome { Outcome }
import ./tally { Contents, Tally }

// What became of a file. Names may repeat, so each file has an id too.
pub data Note { key id: Int, name: Text, outcome: Outcome }

// `texts` and `notes` have an item for each file, in the order added.
pub type Transcripts {
  texts: List<Contents> = [],
  pub readonly notes: List<Note> = [],
  tally: Tally,
  next_id: Int = 0,
}

pub const pasted_name = "Pasted text"

// The files and the pasted text together. `warned` names those with a warning, in the order
// counted.
pub data Total {
  counts: BothWays,
  recordings: Int,
  words_skipped: Int,
  words_left_out: Int,
  warned: List<Text>,
  pasted: Outcome,
}

pub fn Transcripts.new(skips_markup: Bool) -> Transcripts {
  Transcripts { tally: Tally(skips_markup: skips_markup) }
}

pub fn Transcripts.add(edit self, names: [Text], take texts: List<Contents>) {
  require names.size == texts.size

  for i, outcome in @tally.add_texts(texts) {
    @notes.push(Note { id: @next_id, name: names[i], outcome })
    @next_id += 1
  }

  @texts.append(texts)
}

// A second press of a file's button finds it gone, and does nothing.
pub fn Transcripts.remove(edit self, id: Int) {
  index = @notes.find_where(note => note.id == id) else return
  _ = @notes.remove(index)
  _ = @texts.remove(index)
  @count_afresh(@tally.skips_markup)
}

pub fn Transcripts.count_afresh(edit self, skips_markup: Bool) {
  @tally = Tally(skips_markup: skips_markup)
  for i, outcome in @tally.add_texts(@texts) { @notes[i].outcome = outcome }
}

pub fn Transcripts.bytes(self) -> Int { @texts.sum(text => text.bytes()) }

pub fn Transcripts.total_with(self, pasted: Str) -> Total {
  var all = copy @tally
  outcome = all.add_text(pasted)
  var warned = @notes.filter(note => not note.outcome.warnings().is_empty()).map(note => note.name)
  if not outcome.warnings().is_empty() { warned.push(pasted_name) }
  Total {
    counts: all.both_ways(),
    recordings: all.occurrences.recordings,
    words_skipped: outcome.words_skipped() + @notes.sum(note => note.outcome.words_skipped()),
    words_left_out: outcome.words_left_out() + @notes.sum(note => note.outcome.words_left_out()),
    warned,
    pasted: outcome,
  }
}
