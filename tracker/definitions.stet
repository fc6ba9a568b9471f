// The terms in which the tracker's claims are written. Nothing here is compiled.
//
// They check the code by saying it again in another way, so they must never be merged with it.
part of quiet

pub spec fn Tracker.is_over(self, period: Int) -> Bool {
  @periods is some(window) and period < window.last
}

pub spec fn Tracker.is_too_far(self, period: Int) -> Bool {
  @periods is some(window) and @settings.longest_step is some(step) and period > window.last + step
}

// The window ends with this period, and is as long as was asked, unless it would then start before
// the first period that the tracker was given.
pub spec fn Tracker.has_moved_on(self, before: Periods?, period: Int) -> Bool {
  first = max(before?.first else period, period - @settings.window + 1)
  @periods is some(window) and window.first == first and window.last == period
}

// No rate rose, and the live samples from before and the added ones didn't fit in three quarters of
// the capacity. What's left falls short of that only by samples that tie, and had to go together.
pub spec fn Tracker.was_lowered_to_fit(
  self,
  before: Tracker<K>,
  window: Periods,
  added: Int,
) -> Bool {
  target = (3 * @settings.capacity).ceil_div(4)
  live = Area { first: window.first, last: window.last, low: 0, high: priority_count }
  thinning.count_in(before.trails, live) + added > target
    and (any priority: Priority {
      @sample_count + thinning.count_in(before.trails, ties(window, priority)) + added > target
    })
    and every period in window.first..=window.last {
      @sampler.threshold_in(period) <= before.sampler.threshold_in(period)
    }
}

// A period's rate only fell if it still lets through its share of the samples that it held, or the
// next ones tie and would take it past that. So one that held fewer kept its rate.
spec fn Tracker.spared_shares(self, before: Tracker<K>, window: Periods) -> Bool {
  every period in window.first..=window.last {
    threshold = @sampler.threshold_in(period)
    threshold == before.sampler.threshold_in(period)
      or thinning.count_in(before.trails, below(period, threshold)) >= @settings.share()
      or thinning.count_in(before.trails, below(period, threshold + 1)) > @settings.share()
  }
}

// Whether the pair's hash is within the rate that a report gives for its period.
spec fn Tracker.is_chosen(self, key: K, period: Int) -> Bool {
  priority_of(@hash(key), period) < @sampler.threshold_in(period)
}

// The key appeared in this period of the window, the pair was chosen, and it hasn't been forgotten.
spec fn Tracker.is_sampled(self, key: K, period: Int) -> Bool {
  @periods is some(window)
    and period >= window.first
    and @seen.has(Sighting { key, period })
    and not @forgotten.has(Sighting { key, period })
    and @is_chosen(key, period)
}

spec fn Tracker.is_first_sample(self, key: K, period: Int) -> Bool {
  @is_sampled(key, period) and every sighting in @seen {
    if sighting.key == key and sighting.period < period { not @is_sampled(key, sighting.period) }
  }
}

// The tracker has its whole history, and agrees with it throughout the window: its samples are just
// the chosen sightings, and it knows which of those were forgotten. This would be a claim of the
// type, but such a claim can't call the user's hash, which isn't known to return.
pub spec fn Tracker.is_faithful(self) -> Bool {
  window = @periods else return @has_history
  @has_history
    and @lacks_no_sample(window)
    and @has_no_stray_sample(window)
    and @knows_what_it_forgot(window)
}

spec fn Tracker.lacks_no_sample(self, window: Periods) -> Bool {
  every sighting in @seen {
    if sighting.period >= window.first and @is_chosen(sighting.key, sighting.period) {
      @trails.get(sighting.key) is some(trail)
        and trail.holds(sighting.period, priority_of(@hash(sighting.key), sighting.period))
    }
  }
}

// The tracker knows of each forgotten sighting that it still holds as a sample.
spec fn Tracker.knows_what_it_forgot(self, window: Periods) -> Bool {
  every sighting in @forgotten {
    if sighting.period >= window.first and @is_chosen(sighting.key, sighting.period) {
      @forgotten_until.get(sighting.key) is some(until) and sighting.period <= until
    }
  }
}

spec fn Tracker.has_no_stray_sample(self, window: Periods) -> Bool {
  every key, trail in @trails { @are_chosen(key, trail.samples, window) }
}

spec fn Tracker.are_chosen(self, key: K, samples: [Sample], window: Periods) -> Bool {
  every sample in samples {
    if sample.period >= window.first {
      sample.priority == priority_of(@hash(key), sample.period) and @is_chosen(key, sample.period)
    }
  }
}
