// Works out which pairs a rate lets through, without asking the tracker.
import splitmix

// A number from 0 to 1. The pair is sampled if it's below the rate.
pub fn draw(key_hash: u64, period: Int) -> F64 {
  offset = u64.wrap(period) *% splitmix.increment
  F64(splitmix.mix(splitmix.mix(key_hash) +% offset) >> 11) / F64(1 << 53)
}
