// Saves a tracker as bytes, and carries on from them.
part of quiet

// Returns the tracker's state, for keys that are Bytes, as whole numbers and text are.
pub fn Tracker.save<K: Key + Copy + Owned + Bytes<bytes.Anywhere>>(self) -> List<u8> {
  @save_with(key => bytes.encode(key))
}

// Returns the tracker's state, for keys of any type.
pub fn Tracker.save_with(self, write_key: fn(K) -> List<u8>) -> List<u8> {
  saves.encode(Save {
    window: @settings.window,
    capacity: @settings.capacity,
    rate: @settings.rate,
    periods: @periods,
    own: @sampler.own,
    cuts: @sampler.cuts.steps,
    sampled: @sampler.cuts.sampled,
    carried: @carried,
    trails: @trails.map((key, trail) => SavedTrail {
      key: write_key(key),
      hash: @hash(key),
      samples: trail.samples,
      last_seen: trail.last_seen,
      counted: trail.counted,
    }),
  })
}

// Carries on from what `save` returned. Any setting but the rate may differ from the saved one.
pub fn Tracker.restore<K: Key + Copy + Owned + Bytes<bytes.Anywhere>>(
  saved: [u8],
  take hash: fn(K) -> u64,
  settings: Settings,
) -> Tracker<K> fails RestoreError {
  Tracker<K>.restore_with(saved, hash, settings, key => bytes.try_decode<K>(key))
}

// Carries on from what `save_with` returned. `read_key` returns none for bytes that aren't a key.
pub fn Tracker.restore_with(
  saved: [u8],
  take hash: fn(K) -> u64,
  settings: Settings,
  read_key: fn([u8]) -> K?,
) -> Tracker<K> fails RestoreError {
  save = saves.decode(saved)
  var tracker = Tracker<K>.of(save, hash, read_key) else fail :damaged
  if settings.rate != save.rate {
    fail :different_rate(Rates { saved: save.rate, requested: settings.rate })
  }

  for at, trail in save.trails {
    if tracker.hash(tracker.trails.key_at(at)) != trail.hash { fail :different_hash }
  }

  tracker.change_settings(settings)
  tracker
}

// The tracker as it was saved. Returns none if the parts don't fit together.
fn Tracker.of(save: Save, take hash: fn(K) -> u64, read_key: fn([u8]) -> K?) -> Tracker<K>? {
  claim if result is some(tracker) {
    tracker.is_saved_as(save) and identical(tracker.hash, old hash)
  }

  sampler = try Sampler.of(save.rate, save.own, try Cuts.of(save.cuts, save.sampled), save.periods)
  if sampler.longest_list() > save.window { return none }
  if save.periods is some(window) and window.count() > save.window { return none }

  var trails = Map<K, Trail>(), sample_count = 0
  for at, saved in save.trails {
    invariant trails.size == at and sample_count == thinning.held_count(trails)
    invariant every i in 0..at { save.trails[i].holds(trails.value_at(i)) }
    invariant every _, trail in trails {
      save.periods is some(window) and trail.last_seen <= window.last
    }

    key = try read_key(saved.key)
    window = try save.periods
    if trails.has(key) or saved.last_seen > window.last { return none }
    trails[key] = try Trail.of(saved.samples, saved.last_seen, saved.counted)
    sample_count = sample_count.checked_add(saved.samples.size) else panic("they're all in memory")
  }

  settings = Settings { window: save.window, capacity: save.capacity, rate: save.rate }
  Tracker {
    settings,
    hash,
    sampler,
    periods: save.periods,
    trails,
    carried: save.carried,
    sample_count,
    has_history: proof_only(false),
    least_share: proof_only(settings.share()),
  }
}

fn Tracker.change_settings(edit self, settings: Settings) {
  proved require settings.rate == @settings.rate

  is_resized = settings.window != @settings.window or settings.capacity != @settings.capacity
  if is_resized and @periods is some(before) {
    @resize(before, settings)
  } else {
    @settings = settings
    @least_share = proof_only(min(@least_share, settings.share()))
  }
}

fn Tracker.resize(edit self, before: Periods, settings: Settings) {
  proved require @periods == before and settings.rate == @settings.rate

  spans = @sampler.spans(before)
  var margins = margin.margins_for(spans, @sampler.requested, @load())
  is_tighter = settings.window < @settings.window or settings.capacity < @settings.capacity
  if is_tighter and spans.any(span => span.threshold < @sampler.requested) {
    margins = margins.at_least(margin.for_tightening(settings.capacity))
  }

  window = settings.window_until(before.last, before.first)
  @settings = settings
  @least_share = proof_only(min(@least_share, settings.share()))
  @periods = window
  @sampler.narrow(window)
  if @sample_count > settings.capacity { @make_room(window) }

  // These would otherwise lapse with the lowered periods, which may expire before the spared ones.
  fresh = margin.margins_for(@sampler.spans(window), @sampler.requested, @load())
  margin.carry(edit @carried, window, margins.at_least(fresh))
}

// The claims above are written in terms of these definitions, which are never compiled.

spec fn Tracker.is_saved_as(self, save: Save) -> Bool {
  @settings.window == save.window
    and @settings.capacity == save.capacity
    and @settings.rate == save.rate
    and @periods == save.periods
    and @sampler.own == save.own
    and @sampler.cuts.steps == save.cuts
    and @sampler.cuts.sampled == save.sampled
    and identical(@carried, save.carried)
    and @trails.size == save.trails.size
    and every i in 0..@trails.size { save.trails[i].holds(@trails.value_at(i)) }
}
