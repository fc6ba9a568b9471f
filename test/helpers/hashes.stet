// The hash functions that the tests, the scripts and the benchmarks give their trackers.
import xxh

// This is as weak as a hash can be, which the tracker has to put up with.
pub fn own_number(key: Int) -> u64 { u64.wrap(key) }

// Each seed has other pairs sampled. With a seed of 0, it's `own_number`.
pub fn seeded_number(key: Int, seed: u64) -> u64 { own_number(key) ^ seed }

pub fn hash_text(key: Str) -> u64 { xxh.xxh64(key) }
