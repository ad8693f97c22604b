// With so few letters, runs come again, begin alike and differ in just one byte.
const letters: List<Text> = ["a", "á", "ð"]

type Letter = Int where 0 <= it < 3
type Spelling = List<Letter> where it.size <= 4

test "a run is found just when a Map would find it, and with the same form" (
  said: List<(Spelling, FormId)>,
) {
  var known = KnownRuns(), expected = Map<Text, FormId>()
  for (spelling, form) in said {
    run = spelling.map(letter => letters[letter]).join("")
    expect known.get(run) == expected.get(run)
    if not expected.has(run) {
      known.add(run, form)
      expected[run] = form
    }
  }

  for run, form in expected { expect known.get(run) == form }
}

test "no run is lost as the table grows" {
  var known = KnownRuns()
  for i in 0..5000 {
    expect known.get("orð{i}") is none
    known.add("orð{i}", FormId(i))
  }

  for i in 0..5000 { expect known.get("orð{i}") == FormId(i) }
}

test "two runs with the same hash and size keep their own forms" {
  expect hash_of("declinate") == hash_of("macallums")
  var known = KnownRuns()
  known.add("declinate", 1)
  expect known.get("macallums") is none
  known.add("macallums", 2)
  expect known.get("declinate") == 1 and known.get("macallums") == 2
}
