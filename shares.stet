// Chooses the samples that go when a tracker is full. Each period's share is set aside first, and
// the rest of the samples compete for the room that's left, so a busy period pays for its crowding.
import ./period_rates { Sampler }
import ./report { Periods }
import ./sampling { Priority, Threshold, priority_count, threshold_to_fit }
import ./sieve { Area, PerPeriod, Pick, Sieve, below, ties }

// Returns a sieve that keeps as many of these samples as fit in the room.
pub fn sieve_to_fit(
  live: [Pick],
  window: Periods,
  share: Size,
  room: Size,
  sampler: Sampler,
) -> Sieve {
  proved require share * window.count() <= room < live.size
  proved require live.all(pick => window.first <= pick.period <= window.last)

  claim result.window_start == window.first and result.fits(window)
  claim is_fair(result, live, window, share, sampler)
  claim result.kept_count(live) <= room
  claim any priority: Priority {
    result.kept_count(live) + ties(window, priority).count(live) > room
  }

  var sieve = Sieve { window_start: window.first, common: 0 }

  // With a share of 0, the window can be far too long to visit.
  if share > 0 { sieve.floors = floors(live, window, share, sampler) }
  var spare = List<Priority>()
  for at, pick in live {
    invariant spare.size == at - sieve.kept_count(live[..at])
    invariant every common: Threshold {
      Sieve { ..sieve, common }.kept_count(live[..at])
        == at - spare.size + spare.count(priority => priority < common)
    }

    invariant every tied: Priority {
      spare.count(priority => priority <= tied)
        <= spare.count(priority => priority < tied) + ties(window, tied).count(live[..at])
    }

    if not sieve.keeps(pick.period, pick.priority) { spare.push(pick.priority) }
  }

  set_aside = live.size - spare.size
  proof shares_add_up(live, sieve, share, window.count())
  prove set_aside == sieve.kept_count(live) and set_aside <= room

  // If the room is filled exactly, any sample serves as the one that wouldn't fit.
  prove ties(window, live[0].priority).count(live) > 0
  sieve.common = threshold_to_fit(spare, room - set_aside)
  sieve
}

// The threshold that leaves each period its share. One that never had more than that loses nothing.
fn floors(live: [Pick], window: Periods, share: Size, sampler: Sampler) -> PerPeriod {
  proved require live.all(pick => window.first <= pick.period <= window.last)
    and window.count() <= 1 << 56

  claim result.first == window.first and result.thresholds.size == window.count()
  claim every at, floor in result.thresholds {
    below(window.first + at, floor).count(live) <= share
      and is_fair_floor(floor, live, window.first + at, share, sampler)
  }

  groups = by_period(live, window)
  var floors = PerPeriod { first: window.first }
  for at, group in take groups {
    invariant floors.first == window.first and floors.thresholds.size == at

    prove is_group_of(group, live, window.first + at)
    is_busy = group.size > share or (group.size == share and sampler.was_thinned(window.first + at))
    floors.thresholds.push(if is_busy { threshold_to_fit(group, share) } else { priority_count })
  }

  floors
}

fn by_period(live: [Pick], window: Periods) -> List<List<Priority>> {
  proved require live.all(pick => window.first <= pick.period <= window.last)
    and window.count() <= 1 << 56

  claim result.size == window.count()
  claim every at, group in result { is_group_of(group, live, window.first + at) }

  var groups = List.filled(window.count(), List<Priority>())
  for at, pick in live {
    invariant groups.size == window.count()
    invariant every i, group in groups { is_group_of(group, live[..at], window.first + i) }

    groups[pick.period - window.first].push(pick.priority)
  }

  groups
}

// Claims are written in terms of these definitions, which are never compiled.

// Given every sample that was ever taken: a period whose rate was lowered had more than its share,
// and its rate still lets that many through.
pub spec fn keeps_shares(sampler: Sampler, taken: [Pick], window: Periods, share: Int) -> Bool {
  every period in window.first..=window.last {
    threshold = sampler.threshold_in(period)
    threshold == sampler.requested
      or (below(period, priority_count).count(taken) > share
        and lets_through(threshold, taken, period, share))
  }
}

// At least this many of the period's samples pass, unless the first ones that don't are a tie, and
// would take it past that.
spec fn lets_through(threshold: Int, picks: [Pick], period: Int, count: Int) -> Bool {
  below(period, threshold).count(picks) >= count
    or below(period, threshold + 1).count(picks) > count
}

// With a share of 0 there are no floors, and the sampler spares the periods that had no samples.
pub spec fn is_fair(
  sieve: Sieve,
  live: [Pick],
  window: Periods,
  share: Int,
  sampler: Sampler,
) -> Bool {
  sieve.floors.thresholds.is_empty() == (share == 0)
    and (share == 0 or every period in window.first..=window.last {
      is_fair_floor(sieve.threshold_in(period), live, period, share, sampler)
    })
}

// The floor stops nothing, or else the period has had more than its share, and keeps that.
spec fn is_fair_floor(floor: Int, live: [Pick], period: Int, share: Int, sampler: Sampler) -> Bool {
  floor == priority_count
    or (lets_through(floor, live, period, share)
      and (below(period, priority_count).count(live) > share
        or sampler.threshold_in(period) < sampler.requested))
}

spec fn is_group_of(group: [Priority], picks: [Pick], period: Int) -> Bool {
  every bound: Int {
    group.count(priority => priority < bound) == below(period, bound).count(picks)
  }
}

// If no period keeps more than its share, a run of them keeps no more than that many shares.
proof fn shares_add_up(live: [Pick], sieve: Sieve, share: Int, count: Int) {
  spec end = sieve.window_start + count

  require count >= 0 and end - 1 <= Int.max_value()
  require every period in sieve.window_start..end {
    below(period, sieve.threshold_in(period)).count(live) <= share
  }

  decreases count

  claim live.count(pick => pick.period < end and sieve.keeps(pick.period, pick.priority))
    <= share * count

  if count > 0 {
    shares_add_up(live, sieve, share, count - 1)
    prove live.count(pick => pick.period < end and sieve.keeps(pick.period, pick.priority))
      == live.count(pick => pick.period < end - 1 and sieve.keeps(pick.period, pick.priority))
        + below(end - 1, sieve.threshold_in(end - 1)).count(live)
  }
}

// A sieve that's fair to the live samples is fair to all that were taken, since those include them.
pub proof fn lowering_keeps_shares(
  before: Sampler,
  after: Sampler,
  sieve: Sieve,
  live: [Pick],
  taken: [Pick],
  window: Periods,
  share: Int,
  least_share: Int,
) {
  require 0 <= least_share <= share
  require keeps_shares(before, taken, window, least_share)
    and is_fair(sieve, live, window, share, before)
  require after.requested == before.requested
  require every period in window.first..=window.last {
    after.is_lowered_from(before, sieve, period)
      and (not before.cuts.has_sample(period) or below(period, priority_count).count(taken) > 0)
  }

  require every area: Area {
    if area.first >= window.first { area.count(live) <= area.count(taken) }
  }

  claim keeps_shares(after, taken, window, least_share)
}
