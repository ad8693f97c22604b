// The numbers that the counter's hashes are made from. In known_runs.stet and repeats.stet a hash
// only finds a slot, but in versions.stet it decides which drafts are warned of. So don't change
// these. To tune one of the tables, give it a number of its own.

// FNV-1a starts from this, so that a run of zeros doesn't hash to zero, and multiplies by the
// prime.
pub const fnv_start: u32 = 0x811c9dc5
pub const fnv_prime: u32 = 0x01000193

// This is a prime near 2^32 divided by the golden ratio. Multiplying by it spreads numbers that are
// close together, as the forms' ids are, evenly over a hash's top bits.
pub const golden_multiplier: u32 = 0x9e3779b1
