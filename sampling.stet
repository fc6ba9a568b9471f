// Decides which key and period pairs are sampled. Each pair has a priority that looks random but
// depends only on the pair, and is sampled if that's below a threshold.
import splitmix

// Priorities have 53 bits, so that a threshold converts to a float exactly.
pub const priority_count = 1 << 53

pub type Priority = Int where 0 <= it < priority_count
pub type Threshold = Int where 0 <= it <= priority_count

// The share of key and period pairs to sample.
pub type Rate = F64 where 0.0 < it <= 1.0

// The key's hash is mixed before the period is added, so that even a hash as weak as a key's own
// number gives unrelated priorities to neighboring keys and periods.
pub fn priority_of(key_hash: u64, period: Int) -> Priority {
  Int(splitmix.mix(splitmix.mix(key_hash) +% u64.wrap(period) *% splitmix.increment) >> 11)
}

pub fn threshold_for(rate: Rate) -> Threshold {
  claim never panics
  claim (rate_of(result) - rate).abs() <= 1e-15
  claim if rate == 1.0 { result == priority_count }

  (rate * F64(priority_count)).ceil().to_int(0, priority_count) else panic("a rate is at most 1")
}

// The share of all priorities that are below the threshold.
pub fn rate_of(threshold: Threshold) -> F64 {
  claim 0.0 <= result <= 1.0

  F64(threshold) / F64(priority_count)
}

// Returns the lowest threshold that lets `room` of these priorities through. If priorities that tie
// would take it past that, they're all held back.
//
// Any threshold up to the next priority would let the same ones through, but would stand for a
// higher rate than they bear out: on average twice as high, if there's room for only one.
//
// Each pass halves the range and drops the priorities outside it, so it's about linear in time.
pub fn threshold_to_fit(take priorities: List<Priority>, room: Size) -> Threshold {
  proved require priorities.size >= room

  spec all = old priorities
  claim all.count(priority => priority < result) <= room
  claim all.count(priority => priority < result) == room
    or all.count(priority => priority <= result) > room
  claim result == 0 or all.count(priority => priority < result - 1) < room

  if room == 0 { return 0 }
  var low: Threshold = 0, high: Threshold = priority_count, passed = 0
  while high - low > 1 and priorities.size > 1 {
    invariant low < high and 0 <= passed < room <= passed + priorities.size
    invariant priorities.all(priority => low <= priority < high)
    invariant every bound in low..=high {
      all.count(priority => priority < bound)
        == passed + priorities.count(priority => priority < bound)
    }

    decreases high - low

    middle = low + (high - low) / 2
    below = priorities.count(priority => priority < middle)
    if passed + below < room {
      priorities.retain(priority => priority >= middle)
      passed += below
      low = middle
    } else {
      priorities.retain(priority => priority < middle)
      high = middle
    }
  }

  // Those that are left are all the same.
  spec last = priorities[0]
  prove priorities.all(priority => priority == last) and low <= last < high
  prove all.count(priority => priority < last) == passed
  spec next = last + 1
  prove priorities.count(priority => priority < next) == priorities.size
  prove every bound in low..=high {
    if bound > last {
      all.count(priority => priority < bound) == passed + priorities.size
    }
  }

  prove all.count(priority => priority < next) == passed + priorities.size
  prove all.count(priority => priority <= last) == passed + priorities.size
  if passed + priorities.size == room { priorities[0] + 1 } else { priorities[0] }
}
