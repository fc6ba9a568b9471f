// The public calls that save a tracker and carry on from a save, perhaps with other settings.
// saves.stet has the format of the bytes.
part of quiet

// Returns the tracker's state, for keys that are Bytes, as whole numbers and text are.
pub fn Tracker.save<K: Key + Copy + Owned + Bytes<bytes.Anywhere>>(self) -> List<u8> {
  @save_with(key => bytes.encode(key))
}

// Returns the tracker's state, for keys of any type.
pub fn Tracker.save_with(self, write_key: fn(K) -> List<u8>) -> List<u8> {
  saves.encode(@state(write_key))
}

fn Tracker.state(self, write_key: fn(K) -> List<u8>) -> Contents {
  claim @is_saved_as(result)
  claim every i in 0..@trails.size { result.save.trails[i].hash == @hash(@trails.key_at(i)) }

  save = Save {
    window: @settings.window,
    capacity: @settings.capacity,
    rate: @settings.rate,
    periods: @periods,
    own: @sampler.own,
    cuts: @sampler.cuts.steps,
    sampled: @sampler.cuts.sampled,
    carried: @carried,
    trails: @trails.map((key, trail) => SavedTrail {
      key: write_key(key),
      hash: @hash(key),
      samples: trail.samples,
      last_seen: trail.last_seen,
      counted: trail.counted,
    }),
  }

  if @forgotten_until.is_empty() { return Contents { save } }
  Contents { save, forgotten_until: @trails.map((key, _) => @forgotten_until.get(key)) }
}

// Carries on from what `save` returned. Any setting but the rate may differ from the saved one.
pub fn Tracker.restore<K: Key + Copy + Owned + Bytes<bytes.Anywhere>>(
  saved: [u8],
  take hash: fn(K) -> u64,
  settings: Settings,
) -> Tracker<K> fails RestoreError {
  Tracker<K>.restore_with(saved, hash, settings, key => bytes.try_decode<K>(key))
}

// Carries on from what `save_with` returned. `read_key` returns none for bytes that aren't a key.
pub fn Tracker.restore_with(
  saved: [u8],
  take hash: fn(K) -> u64,
  settings: Settings,
  read_key: fn([u8]) -> K?,
) -> Tracker<K> fails RestoreError {
  claim if succeeds { identical(result.hash, old hash) }
  claim if succeeds {
    identical(result.settings, settings) and result.sample_count <= settings.capacity
  }

  contents = saves.decode(saved)
  save = contents.save
  var tracker = Tracker<K>.of(contents, hash, read_key) else fail :damaged
  if settings.rate != save.rate {
    fail :different_rate(Rates { saved: save.rate, requested: settings.rate })
  }

  hashes = tracker.trails.map((key, _) => tracker.hash(key))
  if hashes != save.trails.map(trail => trail.hash) { fail :different_hash }
  tracker.change_settings(settings)
  tracker
}

// The tracker as it was saved. Returns none if the parts don't fit together.
fn Tracker.of(
  contents: Contents,
  take hash: fn(K) -> u64,
  read_key: fn([u8]) -> K?,
) -> Tracker<K>? {
  claim if result is some(tracker) { tracker.sample_count <= contents.save.capacity }
  claim if result is some(tracker) {
    tracker.is_saved_as(contents) and identical(tracker.hash, old hash)
  }

  claim every original: Tracker<K> {
    if original.is_saved_as(contents)
        and original.can_be_restored()
        and every i in 0..contents.save.trails.size {
          read_key(contents.save.trails[i].key) == original.trails.key_at(i)
        } {
      result is some(tracker) and tracker.has_same_trails(original)
    }
  }

  save = contents.save
  has_forgotten = not contents.forgotten_until.is_empty()
  if has_forgotten and contents.forgotten_until.size != save.trails.size { return none }
  sampler = try Sampler.of(save.rate, save.own, try Cuts.of(save.cuts, save.sampled), save.periods)
  if sampler.longest_list() > save.window { return none }
  if save.periods is some(window) and window.count() > save.window { return none }

  var trails = Map<K, Trail>(), forgotten_until = Map<K, Int>(), sample_count = 0
  for at, saved in save.trails {
    invariant trails.size == at and sample_count == thinning.held_count(trails)
    invariant every i in 0..at { save.trails[i].holds(trails.value_at(i)) }
    invariant every i in 0..at { read_key(save.trails[i].key) == trails.key_at(i) }
    invariant every i in 0..at {
      contents.forgotten_at(i) == forgotten_until.get(trails.key_at(i))
    }

    invariant every key, until in forgotten_until {
      trails.get(key) is some(trail) and until <= trail.last_seen
    }

    invariant every _, trail in trails {
      save.periods is some(window) and trail.last_seen <= window.last
    }

    key = try read_key(saved.key)
    window = try save.periods
    if trails.has(key) or saved.last_seen > window.last { return none }
    trails[key] = try Trail.of(saved.samples, saved.last_seen, saved.counted)
    sample_count = sample_count.checked_add(saved.samples.size) else panic("they're all in memory")
    if contents.forgotten_at(at) is some(until) {
      if until > saved.last_seen { return none }
      forgotten_until[key] = until
    }
  }

  if sample_count > save.capacity { return none }
  settings = Settings { window: save.window, capacity: save.capacity, rate: save.rate }
  Tracker {
    settings,
    hash,
    sampler,
    periods: save.periods,
    trails,
    carried: save.carried,
    forgotten_until,
    sample_count,
    has_history: proof_only(false),
    least_share: proof_only(settings.share()),
  }
}

fn Tracker.change_settings(edit self, settings: Settings) {
  proved require settings.rate == @settings.rate and @sample_count <= @settings.capacity

  claim @is_changed_from(old self, settings)

  // With the same window and capacity, there's nothing else to change.
  claim if settings.window == old @settings.window and settings.capacity == old @settings.capacity {
    identical(self, Tracker { ..old self, settings })
  }

  is_resized = settings.window != @settings.window or settings.capacity != @settings.capacity
  if is_resized and @periods is some(before) {
    @resize(before, settings)
  } else {
    @settings = settings
    @least_share = proof_only(min(@least_share, settings.share()))
  }
}

fn Tracker.resize(edit self, before: Periods, settings: Settings) {
  proved require @periods == before and settings.rate == @settings.rate

  claim @is_changed_from(old self, settings)

  window = settings.window_until(before.last, before.first)
  load = @load(before)
  margin.carry_before_resizing(edit @carried, @sampler, load, Load { ..load, settings, window })
  @settings = settings
  @least_share = proof_only(min(@least_share, settings.share()))
  @periods = window
  @sampler.narrow(window)
  if @sample_count > settings.capacity {
    @make_room(window)

    // Making room keeps the maps' memory for the next keys, but they may never be that large again.
    @trails.shrink_to_fit()
    @forgotten_until.shrink_to_fit()
  }
}

// The claims above are written in terms of these definitions, which are never compiled.

spec fn Tracker.is_saved_as(self, contents: Contents) -> Bool {
  save = contents.save
  @settings.window == save.window
    and @settings.capacity == save.capacity
    and @settings.rate == save.rate
    and @periods == save.periods
    and @sampler.own == save.own
    and @sampler.cuts.steps == save.cuts
    and @sampler.cuts.sampled == save.sampled
    and identical(@carried, save.carried)
    and @trails.size == save.trails.size
    and (contents.forgotten_until.is_empty() or contents.forgotten_until.size == @trails.size)
    and every i in 0..@trails.size {
      save.trails[i].holds(@trails.value_at(i))
        and contents.forgotten_at(i) == @forgotten_until.get(@trails.key_at(i))
    }
}

// All that a change of settings has to do, and to leave alone.
spec fn Tracker.is_changed_from(self, before: Tracker<K>, settings: Settings) -> Bool {
  identical(@settings, settings)
    and @sample_count <= settings.capacity
    and identical(@hash, before.hash)
    and identical(@seen, before.seen)
    and identical(@forgotten, before.forgotten)
    and @has_history == before.has_history
    and @least_share == min(before.least_share, settings.share())
    and (@is_faithful() or not before.is_faithful())
    and if before.periods is some(saved) {
      @has_moved_on(saved, saved.last)
        and @periods is some(window)
        and if before.sample_count <= settings.capacity {
          identical(@trails, before.trails)
            and identical(@forgotten_until, before.forgotten_until)
            and @sampler.has_same_rates(before.sampler, window)
        } else {
          @spared_shares(before, window)
            and (@sampler.has_same_rates(before.sampler, window)
              or @was_lowered_to_fit(before, window, 0))
        }
    } else {
      @periods is none
    }
}

pub spec fn Tracker.is_set_up_like(self, other: Tracker<K>) -> Bool {
  identical(@hash, other.hash) and identical(@settings, other.settings)
}

// Every tracker is within its capacity after each call, and none can count this far.
pub spec fn Tracker.can_be_restored(self) -> Bool {
  @sample_count <= @settings.capacity
    and every _, each in @trails { each.counted <= trail.highest_saved_count }
}

// The same keys and trails, in the same order, and forgotten up to the same periods.
spec fn Tracker.has_same_trails(self, other: Tracker<K>) -> Bool {
  @trails.size == other.trails.size and every i in 0..@trails.size {
    identical(@trails.key_at(i), other.trails.key_at(i))
      and @trails.value_at(i) == other.trails.value_at(i)
      and @forgotten_until.get(@trails.key_at(i)) == other.forgotten_until.get(@trails.key_at(i))
  }
}

// They're the same but for the fields that only proofs have, on which no answer can depend.
pub spec fn Tracker.is_copy_of(self, other: Tracker<K>) -> Bool {
  @has_same_trails(other) and identical(self, Tracker {
    ..other,
    trails: @trails,
    forgotten_until: @forgotten_until,
    seen: @seen,
    forgotten: @forgotten,
    taken: @taken,
    has_history: @has_history,
    least_share: @least_share,
  })
}
