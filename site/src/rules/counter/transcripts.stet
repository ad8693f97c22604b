// The files in the counter. Their texts are kept, since what one loses as a copy or a repeat may
// count again once an earlier one is removed.
import ../sample { BothWays }
import ./both_ways { count_both_ways }
import ./document { Document }
import ./outcome { Outcome }
import ./tally { Tally }

// A document, and what became of it. Names may repeat, so each has an id too.
pub data Transcript { key id: Int, document: Document, outcome: Outcome }

// The files are in the order added, which is the order that they're counted in.
pub type Transcripts { pub readonly files: List<Transcript> = [], tally: Tally, next_id: Int = 0 }

// The files and the pasted text together. `warned` names those with a warning, in the order
// counted.
pub data Total {
  counts: BothWays,
  recordings: Int,
  words_skipped: Int,
  words_left_out: Int,
  warned: List<Text>,
  pasted: Transcript,
}

pub fn Transcripts.new(skips_markup: Bool) -> Transcripts {
  Transcripts { tally: Tally(skips_markup: skips_markup) }
}

pub fn Transcripts.add(edit self, documents: [Document]) {
  for i, outcome in @tally.add(documents) {
    @files.push(Transcript { id: @next_id, document: documents[i], outcome })
    @next_id += 1
  }
}

// A second press of a file's button finds it gone, and does nothing.
pub fn Transcripts.remove(edit self, id: Int) {
  index = @files.find_where(file => file.id == id) else return
  _ = @files.remove(index)
  @count_afresh(@tally.skips_markup)
}

pub fn Transcripts.count_afresh(edit self, skips_markup: Bool) {
  @tally = Tally(skips_markup: skips_markup)
  outcomes = @tally.add(@files.map(file => file.document))
  for i, outcome in outcomes { @files[i].outcome = outcome }
}

pub fn Transcripts.bytes(self) -> Int { @files.sum(file => file.document.bytes()) }

// The pasted text is counted as one more file. It's added to a copy, since it may change again.
pub fn Transcripts.total_with(self, pasted: Str) -> Total {
  var all = copy self
  all.add([Document { name: "Pasted text", contents: :text(pasted) }])
  Total {
    counts: count_both_ways(all.tally.occurrences),
    recordings: all.tally.occurrences.recordings,
    words_skipped: all.files.sum(file => file.outcome.words_skipped()),
    words_left_out: all.files.sum(file => file.outcome.words_left_out()),
    warned: all.files.filter(file => file.outcome.has_warning()).map(file => file.document.name),
    pasted: all.files[@files.size],
  }
}
