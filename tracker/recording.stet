// How `observe` takes a sighting in, and makes room if that was one sample too many.
part of quiet

// Counts the sighting if its key is followed, and samples it if it's chosen. Returns whether that
// added a sample, which may be one too many.
fn Tracker.record(edit self, key: K, window: Periods) -> Bool {
  proved require @periods == window

  claim identical(@seen, with_sighting(old @seen, key, window.last))
  claim identical(self, Tracker {
    ..old self,
    seen: @seen,
    taken: @taken,
    sampler: @sampler,
    trails: @trails,
    sample_count: @sample_count,
  })

  claim identical(
    @taken,
    if result {
      old @taken + [Pick { period: window.last, priority: priority_of(@hash(key), window.last) }]
    } else {
      old @taken
    },
  )
  claim @sample_count == old @sample_count + if result { 1 } else { 0 }
  claim @sampler.requested == old @sampler.requested
    and @sampler.has_same_rates(old @sampler, window)
  claim if result { @sampler.cuts.has_sample(window.last) }
  claim every area: Area {
    thinning.count_in(@trails, area) <= thinning.count_in(old @trails, area) + 1
  }

  claim if @has_history and (old self).lacks_no_sample(window) { @lacks_no_sample(window) }
  claim if @has_history and (old self).has_no_stray_sample(window) { @has_no_stray_sample(window) }
  claim if @has_history
      and (old self).lacks_no_sample(window)
      and (old @seen).has(Sighting { key, period: window.last }) {
    identical(self, old self)
  }

  period = window.last
  spec before = @seen
  @seen = proof_only(with_sighting(@seen, key, period))
  prove if @has_history {
    every name, trail in @trails { knows_absences(trail, name, @seen) }
  } by {
    history.trails_stay_right(@trails, before, key, period)
  }

  position = @trails.position(key)
  if position is some(at) and @trails.value_at(at).last_seen == period { return false }

  // A key with no trail may be a repeat too, but it's turned away again, since the threshold never
  // rises within a period.
  priority = priority_of(@hash(key), period)
  is_sampled = priority < @sampler.current_threshold(period)
  if position is some(at) {
    edit trail = @trails.value_at(at)
    spec earlier = trail
    trail.add(period, if is_sampled { priority } else { none })
    prove if (old self).has_history {
      is_exact(trail, key, with_sighting(before, key, period))
        and knows_absences(trail, key, with_sighting(before, key, period))
    } by {
      history.key_returns(earlier, trail, key, before, period)
    }

    prove if (old self).has_no_stray_sample(window) {
      (old self).are_chosen(key, trail.samples, window)
    }
  } else if is_sampled {
    @trails[key] = Trail.new(period, priority)
  }

  if not is_sampled { return false }
  @taken = proof_only(@taken + [Pick { period, priority }])
  @sampler.note_sample(window)
  @sample_count += 1
  true
}

// Drops the expired samples, and lowers the rate if that's not enough. It visits every sample, so
// it frees a quarter of the capacity, which keeps the average cost of a sighting constant.
fn Tracker.make_room(edit self, window: Periods) {
  proved require @periods == window

  claim if @has_history and (old self).lacks_no_sample(window) { @lacks_no_sample(window) }
  claim if @has_history and (old self).has_no_stray_sample(window) { @has_no_stray_sample(window) }
  claim if (old self).is_faithful() { @knows_what_it_forgot(window) }
  claim identical(self, Tracker {
    ..old self,
    sampler: @sampler,
    trails: @trails,
    carried: @carried,
    forgotten_until: @forgotten_until,
    sample_count: @sample_count,
  })

  claim @sample_count <= @settings.capacity
  claim identical(@sampler, old @sampler) or @was_lowered_to_fit(old self, window, 0)
  claim @spared_shares(old self, window)

  target = @settings.target()
  live = thinning.live_picks(@trails, window.first)
  will_lower = live.size > target
  margin.carry_before_making_room(edit @carried, @sampler, @load(window), will_lower)
  var sieve = Sieve { window_start: window.first, common: priority_count }
  if will_lower {
    sieve = shares.sieve_to_fit(live, window, @settings.share(), target, @sampler)
    spec before = @sampler
    @sampler.lower(window, sieve)
    prove if @has_history { shares.keeps_shares(@sampler, @taken, window, @least_share) } by {
      shares.lowering_keeps_shares(
        before,
        @sampler,
        sieve,
        live,
        @taken,
        window,
        @settings.share(),
        @least_share,
      )
    }
  }

  // Whether or not a rate was lowered, the samples that survive are those that are still chosen.
  prove every period in window.first..=window.last {
    if (old @sampler).cuts.has_sample(period) {
      @sampler.threshold_in(period)
        == min((old @sampler).threshold_in(period), sieve.threshold_in(period))
    } else {
      @sampler.threshold_in(period) <= (old @sampler).threshold_in(period)
    }
  }

  @sample_count = thinning.thin_trails(edit @trails, sieve)
  @forgotten_until.retain((key, _) => @trails.has(key))
}
