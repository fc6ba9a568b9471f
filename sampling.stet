// Decides which key and period pairs are sampled. Each pair has a priority that looks random but
// depends only on the pair, and is sampled if that's below a threshold.
import splitmix

// Priorities have 53 bits, so that a threshold converts to a float exactly.
pub const priority_count = 1 << 53

pub type Priority = Int where 0 <= it < priority_count
pub type Threshold = Int where 0 <= it <= priority_count

// The share of key and period pairs to sample.
pub type Rate = F64 where 0.0 < it <= 1.0

// The key's hash is mixed before the period is added, so that even a hash as weak as a key's own
// number gives unrelated priorities to neighboring keys and periods.
pub fn priority_of(key_hash: u64, period: Int) -> Priority {
  Int(splitmix.mix(splitmix.mix(key_hash) +% u64.wrap(period) *% splitmix.increment) >> 11)
}

pub fn threshold_for(rate: Rate) -> Threshold {
  claim never panics
  claim (rate_of(result) - rate).abs() <= 1e-15
  claim if rate == 1.0 { result == priority_count }

  (rate * F64(priority_count)).ceil().to_int(0, priority_count) else panic("a rate is at most 1")
}

// The share of all priorities that are below the threshold.
pub fn rate_of(threshold: Threshold) -> F64 {
  claim 0.0 <= result <= 1.0

  F64(threshold) / F64(priority_count)
}

// Returns the highest threshold under the limit that lets at most `room` of these priorities
// through. Each pass halves the range and drops the priorities outside it, so it's about linear in
// time.
pub fn threshold_to_fit(
  take priorities: List<Priority>,
  room: Size,
  limit: Threshold,
) -> Threshold {
  proved require priorities.size > room and priorities.all(priority => priority < limit)

  claim result < limit and (old priorities).count(priority => priority < result) <= room
  claim (old priorities).count(priority => priority <= result) > room

  spec all = priorities
  var low: Threshold = 0, high = limit, passed = 0
  while high - low > 1 {
    invariant low < high <= limit and 0 <= passed <= room
    invariant passed + priorities.size > room
    invariant priorities.all(priority => low <= priority < high)
    invariant every bound in low..=high {
      all.count(priority => priority < bound)
        == passed + priorities.count(priority => priority < bound)
    }

    decreases high - low

    if priorities.size == 1 { return priorities[0] }
    middle = low + (high - low) / 2
    below = priorities.count(priority => priority < middle)
    if passed + below <= room {
      priorities.retain(priority => priority >= middle)
      passed += below
      low = middle
    } else {
      priorities.retain(priority => priority < middle)
      high = middle
    }
  }

  low
}
