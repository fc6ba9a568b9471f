// Decides which key and period pairs are sampled. Each pair has a priority that looks random but
// depends only on the pair, and is sampled if that's below a threshold.
import splitmix

// Priorities have 53 bits, so that a threshold converts to a float exactly.
const priority_count = 1 << 53

pub type Priority = Int where 0 <= it < priority_count
pub type Threshold = Int where 0 <= it <= priority_count

// The share of key and period pairs to sample.
pub type Rate = F64 where 0.0 < it <= 1.0

// The key's hash is mixed before the period is added, so that even a hash as weak as a key's own
// number gives unrelated priorities to neighboring keys and periods.
pub fn priority_of(key_hash: u64, period: Int) -> Priority {
  Int(splitmix.mix(splitmix.mix(key_hash) +% u64.wrap(period) *% splitmix.increment) >> 11)
}

pub fn threshold_for(rate: Rate) -> Threshold {
  (rate * F64(priority_count)).ceil().to_int(0, priority_count) else panic("a rate is at most 1")
}
