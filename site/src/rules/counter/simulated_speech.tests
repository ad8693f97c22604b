// Simulated interviews and drafts of them, for tests. Each word is the number of its form.
import random { Rng }

fn common_word(edit rng: Rng, forms: Int) -> Int { F64(forms).pow(rng.float()).to_int_clamped() }

// Every speaker draws on one vocabulary, by Zipf's law, and goes back to a word one time in five.
pub fn interview(speaker: Int, length: Int, forms: Int = 600_000) -> List<Int> {
  var rng = random.stream(speaker, 0), said = List<Int>()
  for i in 0..length {
    said.push(
      if i > 0 and rng.chance(0.2) { said[rng.below(i)] } else { common_word(edit rng, forms) }
    )
  }

  said
}

// Another version, in which this share of the words is replaced at random.
pub fn draft_of(said: [Int], percent: Int = 10, seed: Int = 0) -> List<Int> {
  var rng = random.stream(seed, 1)
  said.map(word => if rng.below(100) < percent { common_word(edit rng, 600_000) } else { word })
}

pub fn transcript(said: [Int]) -> Text {
  said.chunks(8).map(line => line.map(word => "orð{word}").join(" ")).join("\n")
}
