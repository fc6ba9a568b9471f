// Chooses the samples that go when a tracker is full. Each period's share is set aside first, and
// the rest of the samples compete for the room that's left, so a busy period pays for its crowding.
import ./report { Periods }
import ./sampler { Sampler }
import ./sampling { Priority, priority_count, threshold_to_fit }
import ./sieve { PerPeriod, Pick, Sieve, ties }

// Returns a sieve that keeps as many of these samples as fit in the room.
pub fn sieve_to_fit(
  live: [Pick],
  window: Periods,
  share: Size,
  room: Size,
  sampler: Sampler,
) -> Sieve {
  proved require share * window.count() <= room < live.size
  proved require live.all(pick => window.first <= pick.period <= window.last)

  claim result.window_start == window.first and result.fits(window)
  claim result.kept_count(live) <= room
  claim any priority: Priority {
    result.kept_count(live) + ties(window, priority).count(live) > room
  }

  var sieve = Sieve { window_start: window.first, common: 0 }

  // With a share of 0, the window can be far too long to visit.
  if share > 0 { sieve.floors = floors(live, window, share, sampler) }
  var spare = List<Priority>()
  for pick in live {
    if not sieve.keeps(pick.period, pick.priority) { spare.push(pick.priority) }
  }

  set_aside = live.size - spare.size
  sieve.common = threshold_to_fit(spare, room - set_aside)
  sieve
}

// The threshold that leaves each period its share. One that never had more than that loses nothing.
fn floors(live: [Pick], window: Periods, share: Size, sampler: Sampler) -> PerPeriod {
  var groups = List.filled(window.count(), List<Priority>())
  for pick in live { groups[pick.period - window.first].push(pick.priority) }
  var floors = PerPeriod { first: window.first }
  for at, group in take groups {
    was_thinned = sampler.own_threshold(window.first + at) < sampler.requested
    is_busy = group.size > share or (group.size == share and was_thinned)
    floors.thresholds.push(if is_busy { threshold_to_fit(group, share) } else { priority_count })
  }

  floors
}
