// Finds keys that turn up in many separate periods, however rarely within each, and tells them
// apart from keys that were briefly very busy.
//
// A tracker samples key and period pairs by their hash. Once a key has been sampled, it's followed:
// every period in which it appears is counted, until its samples have left the window or the caller
// has it forgotten.

pub module

// No stream of keys and periods can make the tracker panic.
must only panic explicitly

part tracker/save_and_restore

import bytes { Bytes }
import ./cuts { Cuts }
import ./estimate { Blind }
import ./history { Sighting, appearances, is_exact, knows_absences, with_sighting }
import ./margin { Carried, Load, Margins }
import ./period_rates { Sampler }
import ./report
import ./sampling { Priority, priority_count, priority_of }
import ./saves { Contents, Save, SavedTrail }
import ./shares
import ./sieve { Area, Pick, Sieve, below, ties }
import ./thinning
import ./trail { Sample, Trail }

// A user's saved/ folder can record which file declares each of these. Moving one, or renaming its
// file, would stop their release until they ran `stet accept`.
pub type Finding<K> = report.Finding<K>
pub type Periods = report.Periods
pub type Rate = sampling.Rate
pub type Rates = saves.Rates
pub type Report<K> = report.Report<K>
pub type RestoreError = saves.RestoreError
pub type Stretch = report.Stretch

pub type Positive = Int where it >= 1
pub type Distance = Int where it >= 0

pub data Settings {
  // How many periods a report covers, including the current one.
  window: Positive,

  // The most samples to hold at once. Each is one key and period pair.
  capacity: Positive = 100_000,

  // The share of key and period pairs to sample, while there's room.
  rate: Rate = 1.0,

  // The most periods by which a sighting may be ahead of the current one. With none, it may be any.
  longest_step: Distance? = none,
}

// How many samples a period keeps, however busy the others are.
fn Settings.share(self) -> Int {
  claim result >= 0 and 2 * result * @window <= @capacity < 2 * (result + 1) * @window

  @capacity / 2 / @window
}

// How many samples a tracker keeps when it has to lower a rate.
fn Settings.target(self) -> Int { @capacity - @capacity / 4 }

// The window that ends with this period, and starts no earlier than `start`.
fn Settings.window_until(self, period: Int, start: Int) -> Periods {
  proved require start <= period

  Periods { first: max(start, @earliest_with(period)), last: period }
}

// The earliest period that can have been in a window with this one. A window that would reach back
// past the smallest Int covers every period so far.
fn Settings.earliest_with(self, period: Int) -> Int { period.saturating_sub(@window - 1) }

// Periods can't go backward, since a late sighting can't be told from a repeat.
pub data Late { period: Int, current: Int }

Late is Shown {
  fn text(self) -> Text {
    "period {@period} is over, and the current one is {@current}"
  }
}

// The sighting's period is probably corrupt, and moving there would expire the evidence for good.
pub data TooFarAhead { period: Int, current: Int }

TooFarAhead is Shown {
  fn text(self) -> Text {
    "period {@period} is more than longest_step after the current one, which is {@current}"
  }
}

pub type Tracker<K: Key + Copy + Owned> {
  settings: Settings,
  hash: fn(K) -> u64,
  sampler: Sampler,
  periods: Periods?,
  trails: Map<K, Trail>,
  carried: List<Carried> = [],  // The margins that were called for earlier.

  // A key's last sighting before it was forgotten. Its samples up to there only take up room. This
  // isn't in the trails, since larger ones would slow down a tracker that forgets nothing.
  forgotten_until: Map<K, Int> = Map(),

  // This includes expired and forgotten samples, which are only dropped when their room is needed.
  pub readonly sample_count: Int,

  // Every key and period pair that was ever observed, once each. Only the proofs have this.
  seen: ProofOnly<List<Sighting<K>>> = proof_only([]),

  // Every sample that was ever taken, even if it has been dropped. Only the proofs have this too.
  taken: ProofOnly<List<Pick>> = proof_only([]),

  // Every sighting that came before its key was forgotten. Again, only the proofs have this.
  forgotten: ProofOnly<List<Sighting<K>>> = proof_only([]),

  // Whether those three go back to the start. They aren't saved, so a restored tracker has lost
  // them.
  has_history: ProofOnly<Bool> = proof_only(true),

  // The share, or the smallest that it has been if the settings were changed.
  least_share: ProofOnly<Int>,
}
  // The trails agree with what was observed.
  claim every sighting in @seen { @periods is some(window) and sighting.period <= window.last }
  claim every sighting in @seen { @seen.count(each => each == sighting) == 1 }
  claim if @has_history {
    every key, trail in @trails { is_exact(trail, key, @seen) }
  }
  claim if @has_history {
    every key, trail in @trails { knows_absences(trail, key, @seen) }
  }

  // Only `forget` forgets, and it takes all of a key's sightings so far. Only a key that's still
  // held is in `forgotten_until`.
  claim history.is_earliest_part(@forgotten, @seen)
  claim every key, until in @forgotten_until {
    @trails.get(key) is some(trail) and until <= trail.last_seen
  }
  claim if @has_history {
    every key, until in @forgotten_until { @forgotten.has(Sighting { key, period: until }) }
  }
  claim every pub method except [forget] { identical(@forgotten, old @forgotten) }

  // The window, the trails and the sampler are in step.
  claim if @periods is some(window) { window.count() <= @settings.window }
  claim every _, trail in @trails { @periods is some(window) and trail.last_seen <= window.last }
  claim if @periods is some(window) { @sampler.is_up_to(window) } else { @sampler.is_new() }
  claim if @has_history and @periods is some(window) {
    every _, trail in @trails {
      every sample in trail.samples {
        sample.period < window.first or @sampler.cuts.has_sample(sample.period)
      }
    }
  }

  // However busy the other periods are, each keeps its share of the samples that it was given.
  claim 0 <= @least_share <= @settings.share()
  claim if @has_history and @periods is some(window) {
    shares.keeps_shares(@sampler, @taken, window, @least_share)
  }
  claim if @has_history {
    every area: Area { thinning.count_in(@trails, area) <= area.count(@taken) }
  }
  claim if @has_history and @periods is some(window) {
    every period in window.first..=window.last {
      if @sampler.cuts.has_sample(period) { below(period, priority_count).count(@taken) > 0 }
    }
  }

  claim @sampler.requested == sampling.threshold_for(@settings.rate)

  // A rate of 1 asks for every pair.
  claim if @settings.rate == 1.0 { @sampler.requested == sampling.priority_count }

  // The capacity holds. A new tracker starts within it.
  claim @sample_count == thinning.held_count(@trails)
  claim every pub method {
    identical(@settings, old @settings)
      and if old @sample_count <= @settings.capacity { @sample_count <= @settings.capacity }
  }

  // Remembering the lowered rates takes a few numbers at most for each period of a window.
  claim @sampler.remembers_at_most(@settings.window)

  // The hash and the requested rate stay as they were given.
  claim every pub method {
    identical(@hash, old @hash) and @sampler.requested == old @sampler.requested
  }

  // A tracker that's never restored always has its history, and its full share.
  claim every pub method {
    @has_history == old @has_history and @least_share == old @least_share
  }

  // Nothing but advance can move the window by more than the longest step.
  claim every pub method except [advance] {
    if @periods is some(window) { not (old self).is_too_far(window.last) }
  }

  // The samples are always the ones that the rates call for, and none that was forgotten counts
  // again. A new tracker starts out that way.
  claim every pub method {
    if (old self).is_faithful() { @is_faithful() }
  }

// The hash only has to tell keys apart. The tracker mixes it, and adds the period.
pub fn Tracker.new(take hash: fn(K) -> u64, settings: Settings) -> Tracker<K> {
  claim result.seen.size == 0 and result.taken.size == 0 and result.is_faithful()
  claim result.forgotten.size == 0
  claim result.periods is none and result.sample_count == 0 and identical(result.settings, settings)
  claim result.has_history and result.least_share == settings.share()
  claim identical(result.hash, old hash) and result.sampler.is_new()
  claim (sampling.rate_of(result.sampler.requested) - settings.rate).abs() <= 1e-15

  Tracker {
    settings,
    hash,
    sampler: Sampler.new(settings.rate),
    periods: none,
    trails: Map(),
    sample_count: 0,
    least_share: proof_only(settings.share()),
  }
}

// Makes this the current period, so that evidence expires even while no keys arrive.
pub fn Tracker.advance(edit self, period: Int) fails Late {
  claim fails == (old self).is_over(period)
  claim if fails { identical(self, old self) } else { @has_moved_on(old @periods, period) }
  claim identical(self, Tracker { ..old self, periods: @periods })

  @periods = @window_at(period)
}

fn Tracker.window_at(self, period: Int) -> Periods fails Late {
  periods = @periods else return Periods { first: period, last: period }
  if period < periods.last { fail Late { period, current: periods.last } }
  @settings.window_until(period, periods.first)
}

// Records that the key appeared in this period, which becomes the current one.
pub fn Tracker.observe(edit self, key: K, period: Int) fails Late | TooFarAhead {
  claim (fails Late) == (old self).is_over(period)
  claim (fails TooFarAhead) == (old self).is_too_far(period)
  claim if fails { identical(self, old self) } else { @has_moved_on(old @periods, period) }
  claim if succeeds { identical(@seen, with_sighting(old @seen, key, period)) }

  // A repeat changes nothing at all, whatever has happened since the first sighting.
  claim if (old self).is_faithful() and (old @seen).has(Sighting { key, period }) {
    identical(self, old self)
  }

  // Only a full tracker lowers a rate, and it drops no more samples than it has to.
  claim if @periods is some(window) {
    @sampler.has_same_rates(old @sampler, window)
      or (old @sample_count >= @settings.capacity and @was_lowered_to_fit(old self, window, 1))
  }

  @check_step(period)
  window = @window_at(period)
  @periods = window
  prove if (old self).is_faithful() { @is_faithful() }
  is_sampled = @record(key, window)
  if is_sampled and @sample_count > @settings.capacity { @make_room(window) }
}

// Two periods can be further apart than an Int can say.
fn Tracker.check_step(self, period: Int) fails TooFarAhead {
  if @settings.longest_step is some(longest)
      and @periods is some(window)
      and i128(period) - i128(window.last) > longest {
    fail TooFarAhead { period, current: window.last }
  }
}

// Counts the sighting if its key is followed, and samples it if it's chosen. Returns whether that
// added a sample, which may be one too many.
fn Tracker.record(edit self, key: K, window: Periods) -> Bool {
  proved require @periods == window

  claim identical(@seen, with_sighting(old @seen, key, window.last))
  claim identical(self, Tracker {
    ..old self,
    seen: @seen,
    taken: @taken,
    sampler: @sampler,
    trails: @trails,
    sample_count: @sample_count,
  })

  claim identical(
    @taken,
    if result {
      old @taken + [Pick { period: window.last, priority: priority_of(@hash(key), window.last) }]
    } else {
      old @taken
    },
  )
  claim @sample_count == old @sample_count + if result { 1 } else { 0 }
  claim @sampler.requested == old @sampler.requested
    and @sampler.has_same_rates(old @sampler, window)
  claim if result { @sampler.cuts.has_sample(window.last) }
  claim every area: Area {
    thinning.count_in(@trails, area) <= thinning.count_in(old @trails, area) + 1
  }

  claim if @has_history and (old self).lacks_no_sample(window) { @lacks_no_sample(window) }
  claim if @has_history and (old self).has_no_stray_sample(window) { @has_no_stray_sample(window) }
  claim if @has_history
      and (old self).lacks_no_sample(window)
      and (old @seen).has(Sighting { key, period: window.last }) {
    identical(self, old self)
  }

  period = window.last
  spec before = @seen
  @seen = proof_only(with_sighting(@seen, key, period))
  prove if @has_history {
    every name, trail in @trails { knows_absences(trail, name, @seen) }
  } by {
    history.trails_stay_right(@trails, before, key, period)
  }

  threshold = @sampler.current_threshold(period)
  if edit @trails.get(key) is some(trail) {
    if trail.last_seen == period { return false }
    priority = priority_of(@hash(key), period)
    spec earlier = trail
    trail.add(period, if priority < threshold { priority } else { none })
    prove if (old self).has_history {
      is_exact(trail, key, with_sighting(before, key, period))
        and knows_absences(trail, key, with_sighting(before, key, period))
    } by {
      history.key_returns(earlier, trail, key, before, period)
    }

    prove if (old self).has_no_stray_sample(window) {
      (old self).are_chosen(key, trail.samples, window)
    }

    if priority >= threshold { return false }
    @taken = proof_only(@taken + [Pick { period, priority }])
  } else {
    // A repeat is turned away here too, since the threshold never rises within a period.
    priority = priority_of(@hash(key), period)
    if priority >= threshold { return false }
    @trails[key] = Trail.new(period, priority)
    @taken = proof_only(@taken + [Pick { period, priority }])
  }

  @sampler.note_sample(window)
  @sample_count += 1
  true
}

// Drops the expired samples, and lowers the rate if that's not enough. It visits every sample, so
// it frees a quarter of the capacity, which keeps the average cost of a sighting constant.
fn Tracker.make_room(edit self, window: Periods) {
  proved require @periods == window

  claim if @has_history and (old self).lacks_no_sample(window) { @lacks_no_sample(window) }
  claim if @has_history and (old self).has_no_stray_sample(window) { @has_no_stray_sample(window) }
  claim if (old self).is_faithful() { @knows_what_it_forgot(window) }
  claim identical(self, Tracker {
    ..old self,
    sampler: @sampler,
    trails: @trails,
    carried: @carried,
    forgotten_until: @forgotten_until,
    sample_count: @sample_count,
  })

  claim @sample_count <= @settings.capacity
  claim identical(@sampler, old @sampler) or @was_lowered_to_fit(old self, window, 0)
  claim @spared_shares(old self, window)

  target = @settings.target()
  live = thinning.live_picks(@trails, window.first)
  margin.carry(edit @carried, window, @lapsing_margins(window, live.size > target))
  var sieve = Sieve { window_start: window.first, common: priority_count }
  if live.size > target {
    sieve = shares.sieve_to_fit(live, window, @settings.share(), target, @sampler)
    spec before = @sampler
    @sampler.lower(window, sieve)
    prove if @has_history { shares.keeps_shares(@sampler, @taken, window, @least_share) } by {
      shares.lowering_keeps_shares(
        before,
        @sampler,
        sieve,
        live,
        @taken,
        window,
        @settings.share(),
        @least_share,
      )
    }
  }

  // Whether or not a rate was lowered, the samples that survive are those that are still chosen.
  prove every period in window.first..=window.last {
    if (old @sampler).cuts.has_sample(period) {
      @sampler.threshold_in(period)
        == min((old @sampler).threshold_in(period), sieve.threshold_in(period))
    } else {
      @sampler.threshold_in(period) <= (old @sampler).threshold_in(period)
    }
  }

  @sample_count = thinning.thin_trails(edit @trails, sieve)
  @forgotten_until.retain((key, _) => @trails.has(key))
}

// Takes the key out of the report, and returns whether it was being followed. If it turns up again,
// it's counted afresh, but a repeat within the current period is still just a repeat.
pub fn Tracker.forget(edit self, key: K) -> ignorable Bool {
  claim if (old self).is_faithful() {
    result == any sighting in @seen { (old self).is_sampled(key, sighting.period) }
  }

  claim if result {
    identical(@forgotten, old @forgotten + @seen.filter(sighting => sighting.key == key))
  } else {
    identical(self, old self)
  }

  // The window, the samples and the rates are left alone, and so are the other keys' findings.
  claim identical(self, Tracker {
    ..old self,
    forgotten_until: @forgotten_until,
    forgotten: @forgotten,
  })

  claim if @periods is some(window) { identical(@rates(window), (old self).rates(window)) }
  claim if @periods is some(window) {
    every name, trail in @trails {
      every blinds: List<Blind> {
        identical(
          @finding(name, trail, window, blinds),
          if name == key { none } else { (old self).finding(name, trail, window, blinds) },
        )
      }
    }
  }

  window = @periods else return false
  trail = @trails.get(key) else return false
  if not trail.is_followed(window, @forgotten_until.get(key)) { return false }
  spec newest = trail.samples[trail.samples.size - 1]
  prove if @is_faithful() { @is_sampled(key, newest.period) }

  // The samples stay, since the rates and their margins go by how many there are.
  @forgotten_until[key] = trail.last_seen
  @forgotten = proof_only(@forgotten + @seen.filter(sighting => sighting.key == key))
  true
}

// Reports the `top` keys with the highest guaranteed counts. In a tie, the steadier key is first.
pub fn Tracker.report(self, top: Size) -> Report<K> {
  claim result.periods == @periods and result.findings.size <= top
  claim every i in 1..result.findings.size {
    result.findings[i - 1].ranks_as_high(
      result.findings[i].guaranteed,
      result.findings[i].longest_absence,
    )
  }

  // The guaranteed count is never above the truth, and misses nothing since the key was followed.
  claim if @has_history {
    every finding in result.findings {
      result.periods is some(window)
        and finding.guaranteed <= appearances(@seen, finding.key, window.first)
        and finding.guaranteed == appearances(@seen, finding.key, finding.followed_since)
    }
  }

  // The longest absence and the last sighting are the true ones too.
  claim if @has_history {
    every finding in result.findings {
      result.periods is some(window) and history.is_true(finding, @seen, window)
    }
  }

  // A key is listed once, and is counted from the first period of the window that was sampled.
  claim result.findings.all_distinct(finding => finding.key)
  claim if @is_faithful() {
    every finding in result.findings { @is_first_sample(finding.key, finding.followed_since) }
  }

  // So nothing that was seen of a key before it was forgotten counts for it.
  claim if @is_faithful() {
    every finding in result.findings {
      every sighting in @forgotten {
        if sighting.key == finding.key { sighting.period < finding.followed_since }
      }
    }
  }

  // A key that was sampled is only left out if the report is full of keys that rank as high.
  claim if @is_faithful() and @periods is some(window) {
    every sighting in @seen {
      if @is_sampled(sighting.key, sighting.period) {
        count = appearances(@seen, sighting.key, sighting.period)
        absence = history.longest_absence(@seen, sighting.key, sighting.period, window.last)
        result.findings.any(finding => finding.key == sighting.key)
          or (result.findings.size == top
            and every finding in result.findings { finding.ranks_as_high(count, absence) })
      }
    }
  }

  // Whatever the hash, a user who asked for everything loses nothing without being told.
  claim if @is_faithful()
      and @settings.rate == 1.0
      and not result.is_rate_lowered
      and @periods is some(window) {
    result.findings.all(
      finding => finding.guaranteed
        == history.remembered(@seen, @forgotten, finding.key, window.first)
    )
      and (result.findings.size == top or every sighting in @seen {
        sighting.period < window.first
          or @forgotten.has(sighting)
          or result.findings.any(finding => finding.key == sighting.key)
      })
  }

  // The rates are the sampler's, for each period of the window.
  claim if @periods is some(window) {
    report.divides(result.stretches, window)
      and result.stretches.all(stretch => @sampler.is_rate_of(stretch))
      and result.is_rate_lowered == @sampler.is_lowered(window)
  } else {
    result.stretches.is_empty() and not result.is_rate_lowered
  }

  periods = @periods
    else return Report { periods: none, findings: [], is_rate_lowered: false, stretches: [] }

  (stretches, is_rate_lowered) = @rates(periods)
  findings = report.best(@findings(periods, estimate.blind_stretches(stretches)), top)

  // At the full rate every sighting is a sample, so a key has none from before it was followed.
  prove if @is_faithful() and @settings.rate == 1.0 and not is_rate_lowered {
    every finding in findings {
      appearances(@seen, finding.key, finding.followed_since)
        == history.remembered(@seen, @forgotten, finding.key, periods.first)
    }
  } by {
    prove every sighting in @seen {
      sighting.period < periods.first
        or @forgotten.has(sighting)
        or @is_sampled(sighting.key, sighting.period)
    }

    prove every finding in findings {
      periods.first <= finding.followed_since and every sighting in @seen {
        if sighting.key == finding.key and sighting.period >= periods.first {
          (sighting.period >= finding.followed_since) == not @forgotten.has(sighting)
        }
      }
    }
  }

  Report { periods, findings, is_rate_lowered, stretches }
}

// Returns the window's stretches, and whether any has less than the requested rate.
fn Tracker.rates(self, window: Periods) -> (List<Stretch>, Bool) {
  proved require @periods == window

  claim report.divides(result.0, window) and result.0.all(stretch => @sampler.is_rate_of(stretch))
  claim result.1 == @sampler.is_lowered(window)

  spans = @sampler.spans(window)
  (
    margin.with_margins(spans, @sampler.requested, @margins(window), @carried),
    spans.any(span => span.threshold < @sampler.requested),
  )
}

// The margins that the window calls for now.
fn Tracker.margins(self, window: Periods) -> Margins {
  lowest = @sampler.lowest_from(@settings.earliest_with(window.first))
  margin.margins_for(lowest, @sampler.requested, @load())
}

// The margins that would be lost by making room. The tracker may no longer be crowded, and if it
// lowers a rate, it forgets its expired cuts. With a share, any lowered rate serves as well as
// those.
fn Tracker.lapsing_margins(self, window: Periods, will_lower: Bool) -> Margins {
  since = @settings.earliest_with(window.first)
  lowest = if will_lower { @sampler.cuts.lowest_from(since) } else { priority_count }
  margin.margins_for(lowest, @sampler.requested, @load())
}

fn Tracker.load(self) -> Load {
  Load {
    capacity: @settings.capacity,
    share: @settings.share(),
    is_crowded: @sample_count >= @settings.target(),
  }
}

// One finding for each followed key, in the order in which they were taken in.
fn Tracker.findings(self, window: Periods, blinds: [Blind]) -> List<Finding<K>> {
  proved require @periods == window

  claim result.all_distinct(finding => finding.key)
  claim every finding in result { finding.guaranteed >= 1 }
  claim if @has_history {
    every finding in result { history.is_true(finding, @seen, window) }
  }

  claim if @is_faithful() {
    every finding in result { @is_first_sample(finding.key, finding.followed_since) }
  }

  claim if @is_faithful() {
    every sighting in @seen {
      if @is_sampled(sighting.key, sighting.period) {
        result.any(
          finding => finding.key == sighting.key
            and history.does_justice(finding, @seen, sighting.period, window)
        )
      }
    }
  }

  var findings = List<Finding<K>>()
  for key, trail in @trails {
    invariant findings.all_distinct(finding => finding.key)
    invariant every finding in findings { not _rest.has(finding.key) }
    invariant if @is_faithful() {
      every sighting in @seen {
        if @is_sampled(sighting.key, sighting.period) and not _rest.has(sighting.key) {
          findings.any(
            finding => finding.key == sighting.key
              and history.does_justice(finding, @seen, sighting.period, window)
          )
        }
      }
    }

    if @finding(key, trail, window, blinds) is some(finding) { findings.push(finding) }
  }

  findings
}

// Returns none if all the key's samples have expired or been forgotten.
fn Tracker.finding(self, key: K, trail: Trail, window: Periods, blinds: [Blind]) -> Finding<K>? {
  proved require @periods == window and @trails.get(key) == trail

  claim if result is some(finding) { finding.key == key and finding.guaranteed >= 1 }
  claim if @has_history and result is some(finding) { history.is_true(finding, @seen, window) }

  claim if @is_faithful() and result is some(finding) {
    @is_first_sample(key, finding.followed_since)
  }

  claim if @is_faithful() {
    every sighting in @seen {
      if sighting.key == key and @is_sampled(key, sighting.period) {
        result is some(finding) and history.does_justice(finding, @seen, sighting.period, window)
      }
    }
  }

  evidence = try trail.evidence(window, @forgotten_until.get(key))
  prove if @has_history {
    evidence.longest_absence
      == history.longest_absence(@seen, key, evidence.followed_since, window.last)
  } by {
    history.last_absence(@seen, key, evidence.followed_since, trail.last_seen, window.last)
  }

  Finding {
    key,
    guaranteed: evidence.periods,
    estimated_missed: estimate.missed_periods(evidence, window, blinds),
    followed_since: evidence.followed_since,
    last_seen: evidence.last_seen,
    longest_absence: evidence.longest_absence,
  }
}

// The claims above are written in terms of these definitions, which are never compiled.

pub spec fn Tracker.is_over(self, period: Int) -> Bool {
  @periods is some(window) and period < window.last
}

pub spec fn Tracker.is_too_far(self, period: Int) -> Bool {
  @periods is some(window) and @settings.longest_step is some(step) and period > window.last + step
}

// The window ends with this period, and is as long as was asked, unless it would then start before
// the first period that the tracker was given.
pub spec fn Tracker.has_moved_on(self, before: Periods?, period: Int) -> Bool {
  first = max(before?.first else period, period - @settings.window + 1)
  @periods is some(window) and window.first == first and window.last == period
}

// No rate rose, and the live samples from before and the added ones didn't fit in three quarters of
// the capacity. What's left falls short of that only by samples that tie, and had to go together.
pub spec fn Tracker.was_lowered_to_fit(
  self,
  before: Tracker<K>,
  window: Periods,
  added: Int,
) -> Bool {
  target = (3 * @settings.capacity).ceil_div(4)
  live = Area { first: window.first, last: window.last, low: 0, high: priority_count }
  thinning.count_in(before.trails, live) + added > target
    and (any priority: Priority {
      @sample_count + thinning.count_in(before.trails, ties(window, priority)) + added > target
    })
    and every period in window.first..=window.last {
      @sampler.threshold_in(period) <= before.sampler.threshold_in(period)
    }
}

// A period's rate only fell if it still lets through its share of the samples that it held, or the
// next ones tie and would take it past that. So one that held fewer kept its rate.
spec fn Tracker.spared_shares(self, before: Tracker<K>, window: Periods) -> Bool {
  every period in window.first..=window.last {
    threshold = @sampler.threshold_in(period)
    threshold == before.sampler.threshold_in(period)
      or thinning.count_in(before.trails, below(period, threshold)) >= @settings.share()
      or thinning.count_in(before.trails, below(period, threshold + 1)) > @settings.share()
  }
}

// Whether the pair's hash is within the rate that a report gives for its period.
spec fn Tracker.is_chosen(self, key: K, period: Int) -> Bool {
  priority_of(@hash(key), period) < @sampler.threshold_in(period)
}

// The key appeared in this period of the window, the pair was chosen, and it hasn't been forgotten.
spec fn Tracker.is_sampled(self, key: K, period: Int) -> Bool {
  @periods is some(window)
    and period >= window.first
    and @seen.has(Sighting { key, period })
    and not @forgotten.has(Sighting { key, period })
    and @is_chosen(key, period)
}

spec fn Tracker.is_first_sample(self, key: K, period: Int) -> Bool {
  @is_sampled(key, period) and every sighting in @seen {
    if sighting.key == key and sighting.period < period { not @is_sampled(key, sighting.period) }
  }
}

// The tracker has its whole history, and agrees with it throughout the window: its samples are just
// the chosen sightings, and it knows which of those were forgotten. This would be a claim of the
// type, but such a claim can't call the user's hash, which isn't known to return.
pub spec fn Tracker.is_faithful(self) -> Bool {
  window = @periods else return @has_history
  @has_history
    and @lacks_no_sample(window)
    and @has_no_stray_sample(window)
    and @knows_what_it_forgot(window)
}

spec fn Tracker.lacks_no_sample(self, window: Periods) -> Bool {
  every sighting in @seen {
    if sighting.period >= window.first and @is_chosen(sighting.key, sighting.period) {
      @trails.get(sighting.key) is some(trail)
        and trail.holds(sighting.period, priority_of(@hash(sighting.key), sighting.period))
    }
  }
}

// The tracker knows of each forgotten sighting that it still holds as a sample.
spec fn Tracker.knows_what_it_forgot(self, window: Periods) -> Bool {
  every sighting in @forgotten {
    if sighting.period >= window.first and @is_chosen(sighting.key, sighting.period) {
      @forgotten_until.get(sighting.key) is some(until) and sighting.period <= until
    }
  }
}

spec fn Tracker.has_no_stray_sample(self, window: Periods) -> Bool {
  every key, trail in @trails { @are_chosen(key, trail.samples, window) }
}

spec fn Tracker.are_chosen(self, key: K, samples: [Sample], window: Periods) -> Bool {
  every sample in samples {
    if sample.period >= window.first {
      sample.priority == priority_of(@hash(key), sample.period) and @is_chosen(key, sample.period)
    }
  }
}
