import ./outcome { Warning }
import ./simulated_speech { draft_of, interview, transcript }
import ./tally { Tally, add_text, named }

// For each text, the earlier one that it looks like a version of. A text's name is its position.
fn versions_among(texts: [List<Int>]) -> List<Int?> {
  var finder = VersionFinder(), found = List<Int?>()
  for position, text in texts {
    found.push(finder.add("{position}", text.map(word => FormId(word)))?.to_int())
  }

  found
}

// The shortest start of a speech that has this many picked passages.
fn start_with(passages: Int) -> List<Int> {
  said = List.filled_by(3_000, i => FormId(i))
  lengths = List.filled_by(said.size, length => length)
  lengths[..lengths.partition_point(length => picked_passages(said[..length]).size < passages)]
}

test "two texts have to share 40% of the longer one's passages, and have 30 each" {
  for (shorter, longer, is_version) in [
    (40, 100, true), (39, 100, false), (30, 31, true), (29, 30, false),
  ] {
    pair = [start_with(shorter), start_with(longer)]
    expect versions_among(each(pair[..], pair.reversed()[..]))
      == [none, if is_version { some(0) } else { none }]
  }
}

// The hashes were worked out outside this program. Other ones would change which drafts are warned
// of.
test "the same passages are always picked, and have the same hashes" {
  expect picked_passages(List.filled_by(100, i => FormId(i))) == Set.of([
    0x0378_8d85, 0x0df8_1928, 0x039b_419e, 0x0e46_3fa0, 0x0459_fc23, 0x060c_e8ca, 0x0541_aa30,
    0x0ed6_f7b5, 0x0fa3_98fa,
  ])
}

test "about one passage in 16 is picked" {
  expect 900 <= picked_passages(interview(0, 16_000).map(word => FormId(word))).size <= 1_100
}

test "no two of twenty interviews are versions, even with a narrow vocabulary" {
  forms = each(300, 600_000)
  twenty = List.filled_by(20, speaker => interview(speaker, 9_000, forms: forms))
  expect versions_among(twenty).all(found => found is none)
  for i, later in twenty {
    for earlier in twenty[..i] { expect versions_among([earlier, later]) == [none, none] }
  }
}

test "a formula that two speakers keep repeating doesn't make them versions" {
  formula = List.filled_by(100, i => i)
  texts = [1, 2].map(
    speaker => interview(speaker, 2_000).chunks(50).map(own => own + formula).flat_map(part => part)
  )
  expect versions_among(texts) == [none, none]
}

test "each draft names the first version, and one with a quarter of its words wrong isn't noticed" {
  said = interview(0, 9_000)
  every_tenth = List.filled_by(said.size, i => if i % 10 == 0 { 0 } else { said[i] })
  expect versions_among([
    interview(1, 9_000),
    said,
    draft_of(said),
    every_tenth,
    draft_of(said, percent: 25, seed: 1),
  ]) == [none, none, 1, 1, none]
}

// As README.md says, a shorter draft is now and then missed.
type InterviewLength = Int where 3_000 <= it <= 4_000
type Lengths = List<InterviewLength> where 1 <= it.size <= 3
type Vocabulary = Int where 5_000 <= it <= 600_000
type PercentReplaced = Int where 1 <= it <= 10

test "of any interviews and a draft of one, just the later of that pair has a warning" (
  lengths: Lengths,
  forms: Vocabulary,
  percent: PercentReplaced,
  seed: u32,
  drafted: u8,
  place: u8,
) {
  set_time_limit(120s)
  var texts = List.filled_by(lengths.size, i => interview(Int(seed) + i, lengths[i], forms: forms))
  (source, draft) = (Int(drafted) % texts.size, Int(place) % (texts.size + 1))
  texts.insert(draft, draft_of(texts[source], percent: percent, seed: seed))
  (earlier, later) = (min(draft, source), max(draft, source + 1))

  var tally = Tally()
  for i, text in texts {
    expected: List<Warning> = if i == later { [:version_of("{earlier}.txt")] } else { [] }
    expect tally.add([named("{i}.txt", transcript(text))])[0].warnings() == expected
  }
}

test "a text that's all repeats is no version" {
  said = interview(0, 2_000)
  var tally = Tally()
  _ = add_text(edit tally, transcript(said))
  expect add_text(edit tally, transcript(said[100..])) == :counted(1_900, 0, [])
}
