// Estimates how many periods a key appeared in before it was sampled.
import ./report { Periods, Stretch }
import ./trail { Evidence }

// A stretch with a rate below 1. Only those can have hidden a key.
pub data Blind { stretch: Stretch, blind_before: F64 }

// Each also says how many periods the ones before it have, so that no key has to add them up.
pub fn blind_stretches(stretches: [Stretch]) -> List<Blind> {
  var blinds = List<Blind>(), blind_before = 0.0
  for stretch in stretches {
    if stretch.rate == 1.0 { continue }
    blinds.push(Blind { stretch, blind_before })
    blind_before += F64(stretch.periods.count())
  }

  blinds
}

// A key that keeps appearing is missed (1 - rate) / rate times on average before it's sampled. But
// crediting every key with that would make one that appeared once look persistent, so a key gets no
// more than it would have had at its own pace.
pub fn missed_periods(evidence: Evidence, window: Periods, blinds: [Blind]) -> F64 {
  proved require window.first <= evidence.followed_since <= window.last and evidence.periods >= 1
  proved require evidence.longest_gap >= 0

  // Most keys were counted once, and have no pace.
  if evidence.periods == 1 { return 0.0 }

  // The rate may have recovered while the key was between two appearances. So the rate that counts
  // is the one from when it would have last appeared, going by the longest gap that it has left.
  // If that period was sampled in full, the key may have come after a shorter gap.
  since = evidence.followed_since
  last_due = if evidence.longest_gap < since - window.first {
    since - evidence.longest_gap - 1
  } else {
    window.first
  }

  earlier = blinds[..blinds.partition_point(blind => blind.stretch.periods.first < since)]
  due = earlier.get(earlier.partition_point(blind => blind.stretch.periods.last < last_due))
    else return 0.0
  rate = due.stretch.rate
  latest = earlier[earlier.size - 1]
  since_latest = i128(since) - i128(latest.stretch.periods.first)
  unobserved = latest.blind_before + F64(min(i128(latest.stretch.periods.count()), since_latest))

  // The first appearance is why the key is followed, so it says nothing about the key's pace.
  followed = Periods { first: since, last: window.last }
  pace = F64(evidence.periods - 1) / F64(followed.count())
  min(pace * unobserved, (1.0 - rate) / rate)
}
