// The evidence about one followed key.
//
// A trail doesn't list the periods in which its key appeared. It counts them, and notes the count
// at each one that was sampled. Counting can start again from any sample, so old evidence expires
// with no need to know which periods it came from.
import ./sampling { Priority }

pub data Sample {
  period: Int,
  priority: Priority,
  counted_before: Int,  // What the trail's count was before this period.
}

pub type Trail {
  pub readonly samples: List<Sample>,  // Oldest first.
  pub readonly last_seen: Int,
  pub readonly counted: Int,
}

// What's known of a key from its first sample in the window onward.
pub data Evidence { followed_since: Int, last_seen: Int, periods: Int }

pub fn Trail.new(period: Int, priority: Priority) -> Trail {
  Trail { samples: [Sample { period, priority, counted_before: 0 }], last_seen: period, counted: 1 }
}

// Counts the key's first appearance in a period. It has a priority if the pair was sampled.
pub fn Trail.add(edit self, period: Int, sampled: Priority?) {
  require period > @last_seen

  if sampled is some(priority) {
    @samples.push(Sample { period, priority, counted_before: @counted })
  }

  @last_seen = period
  @counted += 1
}

// Returns none if every sample is from before the window.
pub fn Trail.evidence(self, window_start: Int) -> Evidence? {
  first = try @samples.first_where(sample => sample.period >= window_start)
  Evidence {
    followed_since: first.period,
    last_seen: @last_seen,
    periods: @counted - first.counted_before,
  }
}
