// The passes over every trail by which a full tracker makes room.
import ./sieve { Area, Pick, Sieve }
import ./trail { Trail }

// Drops the samples that don't survive, and the keys that are left with none. Returns how many
// samples remain.
pub fn thin_trails<K: Key + Copy>(edit trails: Map<K, Trail>, sieve: Sieve) -> Int {
  proved require held_count(trails) <= Int.max_value()

  claim result == held_count(trails)
  claim result == survivor_count(old trails, sieve)
  claim every area: Area { count_in(trails, area) <= count_in(old trails, area) }
  claim every key, trail in trails {
    (old trails).get(key) is some(before) and trail.is_thinned_from(before, sieve)
  }

  claim every key, before in old trails {
    if before.survives(sieve) { trails.has(key) }
  }

  trails.retain((_, trail) => trail.survives(sieve))
  spec before = trails
  prove survivor_count(before, sieve) == survivor_count(old trails, sieve)
  prove survivor_count(old trails, sieve) <= held_count(old trails)
  prove every area: Area { count_in(before, area) <= count_in(old trails, area) }
  var sample_count = 0
  for at in 0..trails.size {
    invariant trails.size == before.size and trails.keys() == before.keys()
    invariant every i in at..trails.size { identical(trails.value_at(i), before.value_at(i)) }
    invariant every i in 0..at {
      trails.value_at(i).is_thinned_from(before.value_at(i), sieve)
    }

    invariant every area: Area { count_in(trails, area) <= count_in(before, area) }
    invariant sample_count == before.values()[..at].sum(trail => trail.survivor_count(sieve))

    edit trail = trails.value_at(at)
    trail.thin(sieve)
    sample_count = plus_samples(sample_count, trail)
  }

  sample_count
}

// This is apart from its generic caller because it takes claims to show that the sum fits. A user's
// release checks the guards of generic code again, and doesn't use our claims for that.
fn plus_samples(count: Int, trail: Trail) -> Int {
  proved require count + trail.samples.size <= Int.max_value()

  count + trail.samples.size
}

// The periods and priorities of the samples that haven't expired.
pub fn live_picks<K: Key>(trails: Map<K, Trail>, window_start: Int) -> List<Pick> {
  claim every sieve: Sieve {
    if sieve.window_start == window_start {
      sieve.kept_count(result) == survivor_count(trails, sieve)
    }
  }

  claim every area: Area {
    if area.first >= window_start { area.count(result) == count_in(trails, area) }
  }

  claim every pick in result {
    pick.period >= window_start
      and any _, trail in trails { trail.holds(pick.period, pick.priority) }
  }

  var picks = List<Pick>()
  picks.reserve(trails.size)
  for at in 0..trails.size {
    trails.value_at(at).push_live_picks(window_start, edit picks)
  }

  picks
}

pub spec fn held_count<K: Key>(trails: Map<K, Trail>) -> Int {
  trails.values().sum(trail => trail.samples.size)
}

pub spec fn survivor_count<K: Key>(trails: Map<K, Trail>, sieve: Sieve) -> Int {
  trails.values().sum(trail => trail.survivor_count(sieve))
}

pub spec fn count_in<K: Key>(trails: Map<K, Trail>, area: Area) -> Int {
  trails.values().sum(trail => trail.count_in(area))
}
