// Notices two versions of one transcript, which differ too often for their repeats to be left out.
import ./hashing { fnv_start, golden_multiplier }
import ./repeats { FormId }

// Two speakers seldom say the same five words, yet a draft with a tenth of its words wrong keeps
// 59% of its passages.
const passage_words = 5
const least_percent_shared = 40

// To save time, only one passage in 16 is compared. They're picked by their hashes, so two texts
// that share a passage both pick it or both don't.
const picked_below: u32 = 0x1000_0000

// Fewer than this, which is about 500 words, could be alike by chance.
const fewest_passages = 30

// A text that was long enough to compare, and how many different passages were picked from it.
data Compared { name: Text, passages: Int }

// A passage is known by its hash. `first_in` has where in `texts` each passage first came.
pub type VersionFinder { texts: List<Compared>, first_in: Map<u32, Int> }

pub fn VersionFinder.new() -> VersionFinder { VersionFinder { texts: [], first_in: Map() } }

// Returns the name of an earlier text that this one looks like a version of.
pub fn VersionFinder.add(edit self, name: Str, text: [FormId]) -> Text? {
  passages = picked_passages(text)
  if passages.size < fewest_passages { return none }

  latest = @texts.size
  @texts.push(Compared { name, passages: passages.size })
  var shared_with = Map<Int, Int>()
  for passage in passages {
    source = @first_in.get_or_insert(passage, latest)
    if source != latest { shared_with.increment(source) }
  }

  for source, shared in shared_with {
    earlier = @texts[source]
    if 100 * shared >= least_percent_shared * max(passages.size, earlier.passages) {
      return earlier.name
    }
  }

  none
}

// The hash takes FNV-1a's steps, a form at a time. It has the golden multiplier in place of FNV's
// prime, since passages are picked by their top bits. Any change to it picks other passages, and so
// changes which drafts are warned of.
fn picked_passages(text: [FormId]) -> Set<u32> {
  var picked = Set<u32>()
  for end in passage_words..=text.size {
    var hash = fnv_start
    for at in end - passage_words..end { hash = (hash ^ u32(text[at])) *% golden_multiplier }
    if hash < picked_below { picked.add(hash) }
  }

  picked
}
