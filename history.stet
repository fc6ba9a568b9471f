// What really happened, for claims to compare a tracker with. Nothing here is compiled.
import ./report { Finding, Periods }
import ./trail { Trail, longest_from }

pub data Sighting<K> { key: K, period: Int }

pub spec fn with_sighting<K: Key + Copy>(
  seen: [Sighting<K>],
  key: K,
  period: Int,
) -> [Sighting<K>] {
  sighting = Sighting { key, period }
  if seen.has(sighting) { seen } else { seen + [sighting] }
}

// The true number of periods in which the key has appeared, from this one onward.
pub spec fn appearances<K: Key + Copy>(seen: [Sighting<K>], key: K, since: Int) -> Int {
  seen.count(sighting => sighting.key == key and sighting.period >= since)
}

// The same, but leaving out the sightings that have been forgotten.
pub spec fn remembered<K: Key + Copy>(
  seen: [Sighting<K>],
  forgotten: [Sighting<K>],
  key: K,
  since: Int,
) -> Int {
  seen.count(
    sighting => sighting.key == key and sighting.period >= since and not forgotten.has(sighting)
  )
}

// Each sighting in `part` was seen, and its key's earlier ones are in there too.
pub spec fn is_earliest_part<K: Key + Copy>(part: [Sighting<K>], seen: [Sighting<K>]) -> Bool {
  every sighting in part {
    seen.has(sighting) and every other in seen {
      if other.key == sighting.key and other.period <= sighting.period { part.has(other) }
    }
  }
}

// The most periods in a row without the key, from `since` up to but not including `until`.
pub spec fn longest_absence<K: Key + Copy>(
  seen: [Sighting<K>],
  key: K,
  since: Int,
  until: Int,
) -> Int {
  decreases until - since
  claim result >= 0

  if until <= since { return 0 }
  max(longest_absence(seen, key, since, until - 1), absence_before(seen, key, since, until))
}

// How many periods in a row were without the key, going back from `until` as far as `since`.
spec fn absence_before<K: Key + Copy>(seen: [Sighting<K>], key: K, since: Int, until: Int) -> Int {
  decreases until - since
  claim result >= 0

  if until <= since { return 0 }
  if seen.any(sighting => sighting.key == key and sighting.period == until - 1) { return 0 }
  absence_before(seen, key, since, until - 1) + 1
}

// All that the finding says is so, apart from its estimate.
pub spec fn is_true<K: Key + Copy>(
  finding: Finding<K>,
  seen: [Sighting<K>],
  window: Periods,
) -> Bool {
  key = finding.key
  since = finding.followed_since
  window.first <= since
    and seen.has(Sighting { key, period: since })
    and finding.guaranteed == appearances(seen, key, since)
    and finding.longest_absence == longest_absence(seen, key, since, window.last)
    and is_last_sighting(seen, key, finding.last_seen)
}

// The finding ranks as high as its key would, if that were counted from this period.
pub spec fn does_justice<K: Key + Copy>(
  finding: Finding<K>,
  seen: [Sighting<K>],
  since: Int,
  window: Periods,
) -> Bool {
  finding.ranks_as_high(
    appearances(seen, finding.key, since),
    longest_absence(seen, finding.key, since, window.last),
  )
}

spec fn is_last_sighting<K: Key + Copy>(seen: [Sighting<K>], key: K, period: Int) -> Bool {
  seen.has(Sighting { key, period }) and every sighting in seen {
    if sighting.key == key { sighting.period <= period }
  }
}

// The trail knows when its key last appeared, and its count is right from each of its samples.
pub spec fn is_exact<K: Key + Copy>(trail: Trail, key: K, seen: [Sighting<K>]) -> Bool {
  is_last_sighting(seen, key, trail.last_seen) and every sample in trail.samples {
    seen.has(Sighting { key, period: sample.period })
      and sample.period <= trail.last_seen
      and trail.counted - sample.counted_before == appearances(seen, key, sample.period)
  }
}

// The trail's longest absence is right from each of its samples to its last sighting.
pub spec fn knows_absences<K: Key + Copy>(trail: Trail, key: K, seen: [Sighting<K>]) -> Bool {
  every sample in trail.samples {
    longest_from(trail.samples, sample.period)
      == longest_absence(seen, key, sample.period, trail.last_seen)
  }
}

// The rest are lemmas.

// A sighting in the current period changes no absence that had already ended.
pub proof fn trails_stay_right<K: Key + Copy>(
  trails: Map<K, Trail>,
  seen: [Sighting<K>],
  key: K,
  period: Int,
) {
  require every name, trail in trails {
    knows_absences(trail, name, seen) and trail.last_seen <= period
  }

  spec after = with_sighting(seen, key, period)
  claim every name, trail in trails { knows_absences(trail, name, after) }
}

// When a key returns, that's one more appearance, and the periods that it was away are an absence.
pub proof fn key_returns<K: Key + Copy>(
  before: Trail,
  after: Trail,
  key: K,
  seen: [Sighting<K>],
  period: Int,
) {
  require is_exact(before, key, seen) and knows_absences(before, key, seen)
  require before.last_seen < period and after.is_extended_from(before, period)

  claim is_exact(after, key, with_sighting(seen, key, period))
  claim knows_absences(after, key, with_sighting(seen, key, period))

  prove every sample in before.samples {
    longest_absence(with_sighting(seen, key, period), key, sample.period, period)
      == max(longest_from(before.samples, sample.period), period - before.last_seen - 1)
  } by {
    last_absence(seen, key, sample.period, before.last_seen, period)
  }
}

// The periods after a key's last sighting are one absence.
pub proof fn last_absence<K: Key + Copy>(
  seen: [Sighting<K>],
  key: K,
  since: Int,
  last_seen: Int,
  until: Int,
) {
  require since <= last_seen <= until
  require seen.any(sighting => sighting.key == key and sighting.period == last_seen)
  require every sighting in seen {
    if sighting.key == key { sighting.period <= last_seen }
  }

  decreases until - last_seen

  claim if until > last_seen {
    absence_before(seen, key, since, until) == until - last_seen - 1
  }

  claim longest_absence(seen, key, since, until)
    == max(longest_absence(seen, key, since, last_seen), until - last_seen - 1)

  if until > last_seen { last_absence(seen, key, since, last_seen, until - 1) }
}
