// Notices two versions of one transcript, which differ too often for their repeats to be left out.
import ./hashing { fnv_start, golden_multiplier }
import ./repeats { FormId }

// Two speakers seldom say the same five words, yet a draft with a tenth of its words wrong keeps
// 59% of its passages.
const passage_words = 5
const least_percent_shared = 40

// To save time, only one passage in 16 is compared. They're picked by their hashes, so two texts
// that share a passage both pick it or both don't.
const picked_below: u32 = 0x1000_0000

// Fewer than this, which is about 500 words, could be alike by chance.
const fewest_passages = 30

// A passage is known by its hash, and a text by its position among all the texts. `first_in` has
// the text where each passage first came, and `passages_in` has how many different ones a text has.
pub type VersionFinder { first_in: Map<u32, Int>, passages_in: Map<Int, Int> }

pub fn VersionFinder.new() -> VersionFinder {
  VersionFinder { first_in: Map(), passages_in: Map() }
}

// Returns the position of an earlier text that this one looks like a version of.
pub fn VersionFinder.add(edit self, position: Int, text: [FormId]) -> Int? {
  passages = picked_passages(text)
  if passages.size < fewest_passages { return none }

  var shared_with = Map<Int, Int>()
  for passage in passages {
    source = @first_in.get_or_insert(passage, position)
    if source != position { shared_with.increment(source) }
  }

  @passages_in[position] = passages.size
  for earlier, shared in shared_with {
    if 100 * shared >= least_percent_shared * max(passages.size, @passages_in[earlier]) {
      return earlier
    }
  }

  none
}

// The hash takes FNV-1a's steps, a form at a time. It has the golden multiplier in place of FNV's
// prime, since passages are picked by their top bits. Any change to it picks other passages, and so
// changes which drafts are warned of.
fn picked_passages(text: [FormId]) -> Set<u32> {
  var picked = Set<u32>()
  for end in passage_words..=text.size {
    var hash = fnv_start
    for at in end - passage_words..end { hash = (hash ^ u32(text[at])) *% golden_multiplier }
    if hash < picked_below { picked.add(hash) }
  }

  picked
}
