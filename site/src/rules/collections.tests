// A slow, plain model of counting by recording. A collection is a list of recordings, and each word
// is the number of its form.
import ./sample { Counts, RecordingCount, Recordings }

// This is none for fewer than five recordings, or if one of them has no word.
pub fn true_counts(collection: [List<Int>]) -> Counts? {
  if collection.any(recording => recording.is_empty()) { return none }

  words = collection.flat_map(recording => recording)
  var counts = Counts { words: words.size, forms: 0, rare: [0; 10] }, unshared_words = 0
  for form in Set.of(words) {
    found_in = collection.count(recording => recording.has(form))
    counts.forms += 1
    if found_in <= 10 { counts.rare[found_in - 1] += 1 }
    if found_in == 1 { unshared_words += words.count(word => word == form) }
  }

  count = try RecordingCount.of(collection.size)
  Counts { ..counts, recordings: Recordings { count, unshared_words } }
}

// Tries to make a collection that has these counts. The forms are dealt round the recordings like
// cards, and the common ones go to as many as the words allow, so that as few as can be stay empty.
pub fn deal(counts: Counts, recordings: Recordings) -> List<List<Int>> {
  var spreads = List<Int>()
  for i, forms in counts.rare { spreads.grow_by(forms, i + 1) }
  while spreads.size < counts.forms { spreads.push(11) }

  var spare_unshared = recordings.unshared_words - counts.rare[0]
  var spare_shared = counts.words - spreads.sum() - spare_unshared
  var collection = List.filled(recordings.count, List<Int>()), next = 0
  for form, spread in spreads {
    more = if spread == 11 { max(min(spare_shared, recordings.count - 11), 0) } else { 0 }
    spare_shared -= more
    for _ in 0..spread + more {
      next = (next + 1) % recordings.count
      collection[next].push(form)
    }

    // The last form of each kind is said again, until that kind's words are used up.
    if form == counts.rare[0] - 1 { collection[next].grow_by(max(spare_unshared, 0), form) }
    if form == spreads.size - 1 { collection[next].grow_by(max(spare_shared, 0), form) }
  }

  collection
}
