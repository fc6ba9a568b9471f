// Finds keys that turn up in many separate periods, however rarely within each, and tells them
// apart from keys that were briefly very busy.
//
// A tracker samples key and period pairs by their hash. Once a key has been sampled, it's followed:
// every period in which it appears is counted, until its samples have left the window.

pub module

import ./report
import ./sampling { Threshold, priority_of, threshold_for }
import ./trail { Trail }

pub type Finding<K> = report.Finding<K>
pub type Periods = report.Periods
pub type Rate = sampling.Rate
pub type Report<K> = report.Report<K>

pub type Positive = Int where it >= 1

pub data Settings {
  // How many periods a report covers, including the current one.
  window: Positive,

  // The share of key and period pairs to sample.
  rate: Rate = 1.0,
}

// Periods can't go backward, since a late sighting can't be told from a repeat.
pub data Late { period: Int, current: Int }

Late is Shown {
  fn text(self) -> Text {
    "period {@period} is over, and the current one is {@current}"
  }
}

pub type Tracker<K: Key + Copy + Owned> {
  settings: Settings,
  hash: fn(K) -> u64,
  threshold: Threshold,
  periods: Periods?,
  trails: Map<K, Trail>,
}

// The hash only has to tell keys apart. The tracker mixes it, and adds the period.
pub fn Tracker.new(take hash: fn(K) -> u64, settings: Settings) -> Tracker<K> {
  Tracker { settings, hash, threshold: threshold_for(settings.rate), periods: none, trails: Map() }
}

// Makes this the current period, so that evidence expires even while no keys arrive.
pub fn Tracker.advance(edit self, period: Int) fails Late {
  periods = @periods else Periods { first: period, last: period }
  if period < periods.last { fail Late { period, current: periods.last } }

  // A window that would reach back past the smallest Int covers every period so far.
  earliest = period.saturating_sub(@settings.window - 1)
  @periods = Periods { first: max(periods.first, earliest), last: period }
}

// Records that the key appeared in this period, which becomes the current one.
pub fn Tracker.observe(edit self, key: read K, period: Int) fails Late {
  @advance(period)
  if edit @trails.get(key) is some(trail) {
    if trail.last_seen == period { return }
    priority = priority_of(@hash(key), period)
    trail.add(period, if priority < @threshold { priority } else { none })
  } else {
    priority = priority_of(@hash(key), period)
    if priority < @threshold { @trails[key] = Trail.new(period, priority) }
  }
}

// Reports the `top` keys with the highest guaranteed counts. In a tie, the steadier key is first.
pub fn Tracker.report(self, top: Size) -> Report<K> {
  periods = @periods else return Report { periods: none, findings: [] }
  var findings = @trails.filter_map((key, trail) => {
    evidence = try trail.evidence(periods.first, periods.last)
    Finding<K> {
      key,
      guaranteed: evidence.periods,
      followed_since: evidence.followed_since,
      last_seen: evidence.last_seen,
      longest_absence: evidence.longest_absence,
    }
  })

  findings.sort_by(finding => (-finding.guaranteed, finding.longest_absence))
  findings.truncate(top)
  Report { periods, findings }
}
