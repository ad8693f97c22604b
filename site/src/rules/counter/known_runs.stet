// Most runs between spaces hold one form, and come many times. Those are only taken apart once.
import ./hashing { fnv_prime, fnv_start }
import ./repeats { FormId }

const empty_slot: i32 = -1

// Where each part of an entry is, from its start.
const form_at = 0
const hash_at = 1
const size_at = 2
const bytes_at = 3

// `entries` has an entry for each run, end to end, and `slots` is a hash table of where they start.
// In a browser, a Map is scattered through memory, so it's too slow to search for every word.
pub type KnownRuns { entries: List<i32>, count: Int, slots: List<i32> }

pub fn KnownRuns.new() -> KnownRuns { KnownRuns { entries: [], count: 0, slots: [empty_slot] } }

pub fn KnownRuns.get(self, run: Str) -> FormId? {
  var slot = hash_of(run) % @slots.size
  while @slots[slot] != empty_slot {
    entry = Int(@slots[slot])
    if @spells(entry, run) { return FormId(@entries[entry + form_at]) }
    slot = (slot + 1) % @slots.size
  }

  none
}

// Adds a run that `get` didn't find.
pub fn KnownRuns.add(edit self, run: Str, form: FormId) {
  @make_room()
  entry = @entries.size
  @entries.push(form)
  @entries.push(hash_of(run))
  @entries.push(i32(run.size))
  for byte in run.bytes { @entries.push(i32(byte)) }
  @count += 1
  @give_slot(entry)
}

// Keeps the table at most half full, so that a search soon comes to an empty slot.
fn KnownRuns.make_room(edit self) {
  if 2 * (@count + 1) <= @slots.size { return }
  @slots = List.filled(4 * (@count + 1), empty_slot)
  var entry = 0
  while entry < @entries.size {
    @give_slot(entry)
    entry += bytes_at + @entries[entry + size_at]
  }
}

fn KnownRuns.give_slot(edit self, entry: Int) {
  var slot = @entries[entry + hash_at] % @slots.size
  while @slots[slot] != empty_slot { slot = (slot + 1) % @slots.size }
  @slots[slot] = i32(entry)
}

fn KnownRuns.spells(self, entry: Int, run: Str) -> Bool {
  if @entries[entry + size_at] != run.size { return false }
  for i in 0..run.size {
    if @entries[entry + bytes_at + i] != run[i] { return false }
  }

  true
}

// This is FNV-1a, cut to 30 bits, which a browser can still keep as a small integer.
fn hash_of(run: Str) -> i32 {
  var hash = fnv_start
  for i in 0..run.size { hash = (hash ^ u32(run[i])) *% fnv_prime }
  i32(hash >> 2)
}
