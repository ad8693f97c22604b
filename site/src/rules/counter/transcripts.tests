import ./simulated_speech { draft_of, interview, transcript }
import ./tally { counts_in, named }

// A text is a few lines. Each is a stretch of one long speech, so that texts overlap and repeat.
// One that's labeled is cut up, with a label before each word.
data Line { has_name: Bool, has_note: Bool, is_labeled: Bool, tens_from: Tens, tens_long: Tens }
type Tens = Int where 0 <= it <= 7
type Lines = List<Line> where it.size <= 3
type Texts = List<Lines?> where it.size <= 4

type Step = add(Texts) | remove(u8) | set_skipping(Bool)
type Steps = List<Step> where it.size <= 10

fn written(lines: [Line]) -> Text {
  lines
    .map(line => {
      words = List
        .filled_by(10 * line.tens_long, i => "w{10 * line.tens_from + i}")
        .join(if line.is_labeled { "\nB: (tal) " } else { " " })
      "{if line.has_name { "A: " } else { "" }}{words}{if line.has_note { " [hlær]" } else { "" }}"
    })
    .join("\n")
}

test "after any changes, the counts and outcomes are those of the remaining texts counted afresh" (
  steps: Steps,
  pasted: Lines,
) {
  var kept = Transcripts(true), texts = List<Document>(), skips_markup = true
  for step in steps {
    match step {
      :add(drop) => {
        more = drop.map(file => if file is some(lines) {
          named("same name.txt", written(lines))
        } else {
          Document { name: "same name.txt", contents: :not_utf8 }
        })

        kept.add(more)
        texts += more
      }
      :remove(which) => if not texts.is_empty() {
        index = Int(which) % texts.size
        kept.remove(kept.files[index].id)
        _ = texts.remove(index)
      }
      :set_skipping(is_ticked) => {
        kept.count_afresh(is_ticked)
        skips_markup = is_ticked
      }
    }

    var fresh = Tally(skips_markup: skips_markup)
    outcomes = fresh.add(texts + [named("Pasted text", written(pasted))])
    total = kept.total_with(written(pasted))
    expect total.counts == counts_in(fresh) and total.recordings == fresh.occurrences.recordings
    expect kept.files.map(file => file.outcome) + [total.pasted.outcome] == outcomes
    expect total.words_skipped == outcomes.sum(outcome => outcome.words_skipped())
    expect total.words_left_out == outcomes.sum(outcome => outcome.words_left_out())
    expect total.warned.size == outcomes.count(outcome => not outcome.warnings().is_empty())
  }
}

// With two speakers and three drafts of each, files are often versions or copies of each other.
data Version { speaker: Speaker, draft: Draft }
type Speaker = Int where 0 <= it <= 1
type Draft = Int where 0 <= it <= 2
type Change = add(Version) | add_folder | remove(u8) | set_skipping(Bool)
type Changes = List<Change> where it.size <= 6

fn Version.text(self) -> Text {
  transcript(draft_of(interview(@speaker, 1_500), percent: 4, seed: @draft))
}

test "after any changes, each later version names the first that remains" (
  changes: Changes,
  pasted: Version,
) {
  set_time_limit(120s)
  var kept = Transcripts(true), files = List<Version?>()
  for step, change in changes {
    match change {
      :add(version) => {
        kept.add([named("{step}.txt", version.text())])
        files.push(version)
      }
      :add_folder => {
        kept.add([Document { name: "folder {step}", contents: :unreadable }])
        files.push(none)
      }
      :remove(which) => if not files.is_empty() {
        index = Int(which) % files.size
        kept.remove(kept.files[index].id)
        _ = files.remove(index)
      }
      :set_skipping(is_ticked) => kept.count_afresh(is_ticked)
    }
  }

  outcomes = kept.files.map(file => file.outcome) + [kept.total_with(pasted.text()).pasted.outcome]
  for i, file in files + [some(pasted)] {
    first = files[..i].find_where(earlier => earlier?.speaker == file?.speaker)
    if file is not none and not files[..i].has(file) and first is some(position) {
      expect outcomes[i].warnings() == [:version_of(kept.files[position].document.name)]
    } else {
      expect outcomes[i].warnings() == []
    }
  }
}
