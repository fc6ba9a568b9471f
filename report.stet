// What a tracker tells its user.

// A run of periods, including both ends.
pub data Periods { first: Int, last: Int }
  where 0 <= i128(last) - i128(first) < i128(Int.max_value())

pub fn Periods.count(self) -> Int { @last - @first + 1 }

// Periods whose key and period pairs were all sampled at one rate, from 0 to 1.
pub data Stretch {
  periods: Periods,
  rate: F64,

  // The part of the rate, from 0 to 1, that the chance of detection doesn't count on. It's 0 unless
  // memory was short, and the requested rate is below 1 or the window or capacity was made smaller.
  margin: F64 = 0.0,
}

fn Stretch.sure_rate(self) -> F64 { @rate * (1.0 - @margin) }

pub data Finding<K> {
  key: K,

  // The key appeared in at least this many of the window's periods.
  guaranteed: Int,

  // About how many more periods it appeared in, between the window's start and followed_since.
  estimated_missed: F64,

  // The key's first sampled period in the window. The count is exact from here on.
  followed_since: Int,
  last_seen: Int,

  // The most periods in a row without the key since it was followed, including those after it was
  // last seen. The current period isn't over, so it's left out.
  longest_absence: Int,
}

// About how many of the window's periods the key appeared in.
pub fn Finding.estimated_total(self) -> F64 { F64(@guaranteed) + @estimated_missed }

// Keeps the `top` findings with the highest guaranteed counts. In a tie, the steadier is first.
pub fn best<K: Key>(take findings: List<Finding<K>>, top: Size) -> List<Finding<K>> {
  claim result.size == min((old findings).size, top)
  claim every finding in result { (old findings).any(each => identical(each, finding)) }
  claim if (old findings).all_distinct(finding => finding.key) {
    result.all_distinct(finding => finding.key)
  }

  claim every i in 1..result.size {
    result[i - 1].ranks_as_high(result[i].guaranteed, result[i].longest_absence)
  }

  claim every other in old findings {
    result.any(finding => finding.key == other.key)
      or (result.size == top
        and result.all(finding => finding.ranks_as_high(other.guaranteed, other.longest_absence)))
  }

  // `~` reverses the order as `-` would, but can't overflow.
  findings.sort_by(finding => (~finding.guaranteed, finding.longest_absence))
  findings.truncate(top)
  findings
}

pub data Report<K> {
  // The window. It's none until the tracker has been given a period.
  periods: Periods?,

  // The most persistent key is first.
  findings: List<Finding<K>>,

  // Whether memory forced any of the window to be sampled at less than the requested rate.
  is_rate_lowered: Bool,

  // The window's sampling rates. The oldest stretch is first.
  stretches: List<Stretch>,
}

// The chance, from 0 to 1, that a key which appeared in this many of the window's periods is being
// followed. It supposes the worst, that those were the periods with the lowest rates. Asking about
// more periods than the window has gives the chance for a key that appeared in all of them.
pub fn Report.chance_of_detection(self, appearances: Int) -> F64 {
  require appearances >= 0

  // This is a logarithm so that a tiny rate isn't lost by rounding 1 - rate.
  var log_of_miss = 0.0, left = appearances
  for stretch in @stretches.sorted_by(each => each.sure_rate()) {
    if left == 0 { break }
    tries = min(left, stretch.periods.count())
    log_of_miss += F64(tries) * (-stretch.sure_rate()).log1p()
    left -= tries
  }

  0.0 - log_of_miss.expm1()
}

// Claims about a report are written in terms of these definitions, which are never compiled.

// Whether a key with this count and longest absence would be no better than the finding's.
pub spec fn Finding.ranks_as_high(self, count: Int, longest_absence: Int) -> Bool {
  @guaranteed > count or (@guaranteed == count and @longest_absence <= longest_absence)
}

// The stretches follow one another from the window's start to its end, with no gap or overlap.
pub spec fn divides(stretches: [Stretch], window: Periods) -> Bool {
  stretches.size > 0
    and stretches[0].periods.first == window.first
    and stretches[stretches.size - 1].periods.last == window.last
    and every i in 1..stretches.size {
      stretches[i].periods.first == stretches[i - 1].periods.last + 1
    }
}
