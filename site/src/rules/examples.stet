// Collections to try the page with.
import ./sample { BothWays, Counts, Recordings }

pub table Example         | title: Str                | goal: Str | note: Str {
  archive                 | "Interview archive"       | "95"      | "simulated counts for 54 hours of interviews."
  interviews_by_recording | "Interviews by recording" | "88"      | "simulated counts for 54 interviews, whose speakers repeat their own words."
  pilot                   | "Pilot study"             | "84"      | "simulated counts for a two-hour pilot."
  shakespeare             | "Shakespeare"             | "99"      | "all of Shakespeare, from Efron and Thisted (1976), though the counts weren't checked against the paper."
}

pub fn Example.counts(self) -> BothWays {
  match self {
    :archive => BothWays { by_word: archive }
    :interviews_by_recording => BothWays {
      by_word: interviews_by_word,
      by_recording: interviews_by_recording,
    }
    :pilot => BothWays { by_word: pilot }
    :shakespeare => BothWays { by_word: shakespeare }
  }
}

// Each way keeps its own ten counts, so an example's can stay on under someone else's totals.
pub fn example_left_in(counts: Counts) -> Example? {
  claim if result is some(example) {
    are_left_from(counts, example)
  } else {
    not are_left_from_an_example(counts)
  }

  Example.all.first_where(example => {
    both = example.counts()
    is_left_in(counts, both.by_word)
      or (both.by_recording is some(known) and is_left_in(counts, known))
  })
}

fn is_left_in(counts: Counts, example: Counts) -> Bool {
  counts.rare == example.rare and (counts.words, counts.forms) != (example.words, example.forms)
}

// Whether these are an example's ten counts, in either way, with a total that isn't the example's.
pub spec fn are_left_from(counts: Counts, example: Example) -> Bool {
  given = example.counts()
  (counts.rare == given.by_word.rare
      or given.by_recording is some(known) and counts.rare == known.rare)
    and (counts.words != given.by_word.words or counts.forms != given.by_word.forms)
}

pub spec fn are_left_from_an_example(counts: Counts) -> Bool {
  any example: Example { are_left_from(counts, example) }
}

// This and the pilot were drawn at random from one Zipf-Mandelbrot vocabulary of 600,000 forms.
// They aren't measurements of Icelandic.
pub const archive = Counts {
  words: 486_000,
  forms: 48_763,
  rare: [32_987, 6_112, 2_486, 1_391, 880, 573, 492, 375, 315, 243],
}

pub const pilot = Counts {
  words: 18_000,
  forms: 4_604,
  rare: [3_424, 428, 179, 111, 74, 58, 39, 28, 23, 22],
}

// These are Spevack's counts, from Efron and Thisted, but weren't checked against their paper.
pub const shakespeare = Counts {
  words: 884_647,
  forms: 31_534,
  rare: [14_376, 4_343, 2_292, 1_463, 1_043, 837, 638, 519, 430, 364],
}

// These are simulated too, with speakers who repeat their own words.
const interviews_by_word = Counts {
  words: 486_000,
  forms: 75_371,
  rare: [44_689, 13_229, 5_669, 2_924, 1_811, 1_190, 835, 624, 472, 392],
}

pub const interviews_by_recording = Counts {
  words: 486_000,
  forms: 75_371,
  rare: [53_870, 9_747, 3_730, 1_829, 1_170, 808, 593, 445, 336, 300],
  recordings: Recordings { count: 54, unshared_words: 67_442 },
}
