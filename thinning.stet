// The passes over every trail by which a full tracker makes room.
import ./sampling { Priority, Threshold }
import ./trail { Trail }

// Drops the samples that don't survive, and the keys that are left with none. Returns how many
// samples remain.
pub fn thin_trails<K: Key + Copy>(
  edit trails: Map<K, Trail>,
  window_start: Int,
  threshold: Threshold,
) -> Int {
  proved require held_count(trails) <= Int.max_value()

  claim result == held_count(trails)
  claim result == survivor_count(old trails, window_start, threshold)
  claim every key, trail in trails {
    (old trails).get(key) is some(before) and trail.is_thinned_from(before, window_start, threshold)
  }

  claim every key, before in old trails {
    if before.survives(window_start, threshold) { trails.has(key) }
  }

  trails.retain((_, trail) => trail.survives(window_start, threshold))
  spec before = trails
  prove survivor_count(before, window_start, threshold)
    == survivor_count(old trails, window_start, threshold)
  prove survivor_count(old trails, window_start, threshold) <= held_count(old trails)
  var sample_count = 0
  for at in 0..trails.size {
    invariant trails.size == before.size and trails.keys() == before.keys()
    invariant every i in at..trails.size { identical(trails.value_at(i), before.value_at(i)) }
    invariant every i in 0..at {
      trails.value_at(i).is_thinned_from(before.value_at(i), window_start, threshold)
    }

    invariant sample_count
      == before.values()[..at].sum(trail => trail.survivor_count(window_start, threshold))

    edit trail = trails.value_at(at)
    trail.thin(window_start, threshold)
    sample_count += trail.samples.size
  }

  sample_count
}

// The priorities of the samples that haven't expired.
pub fn live_priorities<K: Key>(trails: Map<K, Trail>, window_start: Int) -> List<Priority> {
  claim every threshold: Threshold {
    result.count(priority => priority < threshold)
      == survivor_count(trails, window_start, threshold)
  }

  claim every threshold: Threshold {
    if trails.all((_, trail) => trail.is_below(threshold)) {
      result.all(priority => priority < threshold)
    }
  }

  var priorities = List<Priority>()
  for at in 0..trails.size {
    trails.value_at(at).push_live_priorities(window_start, edit priorities)
  }

  priorities
}

pub spec fn held_count<K: Key>(trails: Map<K, Trail>) -> Int {
  trails.values().sum(trail => trail.samples.size)
}

pub spec fn survivor_count<K: Key>(
  trails: Map<K, Trail>,
  window_start: Int,
  threshold: Threshold,
) -> Int {
  trails.values().sum(trail => trail.survivor_count(window_start, threshold))
}
