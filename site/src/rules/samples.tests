import ./sample { Counts, RareCounts, Sample }

// Generated counts are seldom possible, so tests generate these parts and build a sample from them.
pub data Recipe { rare: [u32; 10], common_forms: u16, spare_words: u32 }

pub fn Recipe.sample(self) -> Sample {
  var counts = Counts { words: 0, forms: 0, rare: [0; 10] }
  for i, count in @rare { counts.rare[i] = Int(count) }
  common = if counts.rare_forms() == 0 { Int(@common_forms) + 1 } else { Int(@common_forms) }
  counts.forms = counts.rare_forms() + common
  counts.words =
    counts.rare_words() + (if common > 0 { 11 * common + Int(@spare_words) } else { 0 })
  Sample(counts) catch _ { panic("a recipe always gives possible counts") }
}
