// Finds the passages that repeat earlier ones, as when two transcripts overlap.
import ./hashing { golden_multiplier }

// A shorter repeat may really have been said twice.
pub const shortest_repeat = 50

// Forms are numbered from 0, in the order that they're met.
pub type FormId = i32 where it >= 0

// No form has this id, so no passage of a text matches one that spans two texts.
const text_break: i32 = -1

const empty_slot: i32 = -1

// `words` has all the texts so far, repeats included, with a break after each. `slots` is a hash
// table of where each passage of 50 words first began. In a browser, a Map with an entry for each
// of millions of words would be too slow to fill and to copy.
pub type History { pub readonly words: List<i32>, slots: List<i32> }

pub fn History.new() -> History {
  claim result.words.is_empty()

  History { words: [], slots: [] }
}

// Whether the 50 words from `start` are the same as 50 that end before them.
pub spec fn is_repeat_at(words: [i32], start: Int) -> Bool {
  start + 50 <= words.size
    and any earlier in 0..=start - 50 { words[earlier..earlier + 50] == words[start..start + 50] }
}

// Returns, for each word of the text, whether it's in a repeated passage.
pub fn History.add(edit self, text: [FormId]) -> List<Bool> {
  spec before = (old @words).size
  claim @words == old @words + text + [-1] and result.size == text.size
  claim every i in 0..text.size {
    if result[i] {
      any start in max(i - 49, 0)..=i { is_repeat_at(old @words + text, before + start) }
    }
  }

  // The first time that a form is said is never taken for a repeat.
  claim every i in 0..text.size {
    if result[i] { (old @words).has(text[i]) or text[..i].has(text[i]) }
  }

  @make_room(text.size)
  from = @words.size
  @words.extend(text)
  is_repeated = find_repeats(@words, from, edit @slots)
  @words.push(text_break)
  is_repeated
}

// Keeps the table under two thirds full, so that a search soon comes to an empty slot.
pub fn History.make_room(edit self, more_words: Int) {
  words = @words.size + more_words
  if 3 * words < 2 * @slots.size { return }
  @slots = List.filled(3 * words, empty_slot)
  _ = find_repeats(@words, 0, edit @slots)
}

// A passage's hash has its words as digits in this base, so that it can roll on by a word at a
// time.
const hash_base = golden_multiplier

// What the first word of a passage has been multiplied by in its hash.
const first_word_weight = power_of_base(shortest_repeat - 1)

fn power_of_base(exponent: Int) -> u32 {
  var power: u32 = 1
  for _ in 0..exponent { power = power *% hash_base }
  power
}

// Enters each passage of `words[from..]` in the table, and marks the words of those that repeat. A
// longer repeat is made of overlapping ones of 50 words, so it's marked whole.
fn find_repeats(words: [i32], from: Size, edit slots: [i32]) -> List<Bool> {
  var is_repeated = List.filled(words.size - from, false), hash: u32 = 0, marked_to = from
  for last in from..words.size {
    hash = hash *% hash_base +% u32.wrap(words[last])
    start = last + 1 - shortest_repeat
    if start < from { continue }
    if first_start(words, start, hash, edit slots) + shortest_repeat <= start {
      for at in max(start, marked_to)..=last { is_repeated[at - from] = true }
      marked_to = last + 1
    }

    hash = hash -% first_word_weight *% u32.wrap(words[start])
  }

  is_repeated
}

// Where the passage at `start` first began. If that's here, it's entered in the table.
fn first_start(words: [i32], start: Size, hash: u32, edit slots: [i32]) -> Int {
  // A browser divides 30 bits as an integer, but 32 as a float.
  var slot = Int((hash *% hash_base) >> 2) % slots.size
  while slots[slot] != empty_slot {
    earlier = Int(slots[slot])
    if is_same_passage(words, earlier, start) { return earlier }
    slot = (slot + 1) % slots.size
  }

  slots[slot] = i32(start)
  start
}

// In a browser, this is several times quicker than comparing two slices.
fn is_same_passage(words: [i32], one: Int, other: Int) -> Bool {
  require 0 <= one <= words.size - shortest_repeat and 0 <= other <= words.size - shortest_repeat
  claim result == (words[one..one + 50] == words[other..other + 50])

  for i in 0..shortest_repeat {
    if words[one + i] != words[other + i] { return false }
  }

  true
}
