// What a tracker tells its user.

// A run of periods, including both ends.
pub data Periods { first: Int, last: Int }

// Periods whose key and period pairs were all sampled at one rate, from 0 to 1.
pub data Stretch { periods: Periods, rate: F64 }

pub data Finding<K> {
  key: K,

  // The key appeared in at least this many of the window's periods.
  guaranteed: Int,

  // The key's first sampled period in the window. The count is exact from here on.
  followed_since: Int,
  last_seen: Int,

  // The most periods in a row without the key since it was followed, including those after it was
  // last seen. The current period isn't over, so it's left out.
  longest_absence: Int,
}

pub data Report<K> {
  // The window. It's none until the tracker has been given a period.
  periods: Periods?,

  // The most persistent key is first.
  findings: List<Finding<K>>,

  // Whether memory forced any of the window to be sampled at less than the requested rate.
  is_rate_lowered: Bool,

  // The window's sampling rates. The oldest stretch is first, and the rates rise from there.
  stretches: List<Stretch>,
}
