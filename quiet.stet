// Finds keys that turn up in many separate periods, however rarely within each, and tells them
// apart from keys that were briefly very busy.
//
// A tracker samples key and period pairs by their hash. Once a key has been sampled, it's followed:
// every period in which it appears is counted, until its samples have left the window or the caller
// has it forgotten.
//
// This file has the tracker and its public calls: `new`, `advance`, `observe`, `forget` and
// `report`. The calls that save and restore it are in tracker/save_and_restore.stet.

pub module

// No stream of keys and periods can make the tracker panic.
must only panic explicitly

part tracker/settings
part tracker/refusals
part tracker/recording
part tracker/findings
part tracker/save_and_restore
part tracker/definitions

import bytes { Bytes }
import ./cuts { Cuts }
import ./estimate { Blind }
import ./history { Sighting, appearances, is_exact, knows_absences, with_sighting }
import ./margin { Carried, Load }
import ./period_rates { Sampler }
import ./report
import ./sampling { Priority, priority_count, priority_of }
import ./saves { Contents, Save, SavedTrail }
import ./shares
import ./sieve { Area, Pick, Sieve, below, ties }
import ./thinning
import ./trail { Sample, Trail }

// A user's saved/ folder can record which file declares each of these. Moving one, or renaming its
// file, would stop their release until they ran `stet accept`.
pub type Finding<K> = report.Finding<K>
pub type Periods = report.Periods
pub type Rate = sampling.Rate
pub type Rates = saves.Rates
pub type Report<K> = report.Report<K>
pub type RestoreError = saves.RestoreError
pub type Stretch = report.Stretch

pub type Tracker<K: Key + Copy + Owned> {
  settings: Settings,
  hash: fn(K) -> u64,
  sampler: Sampler,
  periods: Periods?,
  trails: Map<K, Trail>,
  carried: List<Carried> = [],  // Only margin.stet works with these.

  // A key's last sighting before it was forgotten. Its samples up to there only take up room. This
  // isn't in the trails, since larger ones would slow down a tracker that forgets nothing.
  forgotten_until: Map<K, Int> = Map(),

  // This includes expired and forgotten samples, which are only dropped when their room is needed.
  pub readonly sample_count: Int,

  // Every key and period pair that was ever observed, once each. Only the proofs have this.
  seen: ProofOnly<List<Sighting<K>>> = proof_only([]),

  // Every sample that was ever taken, even if it has been dropped. Only the proofs have this too.
  taken: ProofOnly<List<Pick>> = proof_only([]),

  // Every sighting that came before its key was forgotten. Again, only the proofs have this.
  forgotten: ProofOnly<List<Sighting<K>>> = proof_only([]),

  // Whether those three go back to the start. They aren't saved, so a restored tracker has lost
  // them.
  has_history: ProofOnly<Bool> = proof_only(true),

  // The share, or the smallest that it has been if the settings were changed.
  least_share: ProofOnly<Int>,
}
  // The trails agree with what was observed.
  claim every sighting in @seen { @periods is some(window) and sighting.period <= window.last }
  claim every sighting in @seen { @seen.count(each => each == sighting) == 1 }
  claim if @has_history {
    every key, trail in @trails { is_exact(trail, key, @seen) }
  }
  claim if @has_history {
    every key, trail in @trails { knows_absences(trail, key, @seen) }
  }

  // Only `forget` forgets, and it takes all of a key's sightings so far. Only a key that's still
  // held is in `forgotten_until`.
  claim history.is_earliest_part(@forgotten, @seen)
  claim every key, until in @forgotten_until {
    @trails.get(key) is some(trail) and until <= trail.last_seen
  }
  claim if @has_history {
    every key, until in @forgotten_until { @forgotten.has(Sighting { key, period: until }) }
  }
  claim every pub method except [forget] { identical(@forgotten, old @forgotten) }

  // The window, the trails and the sampler are in step.
  claim if @periods is some(window) { window.count() <= @settings.window }
  claim every _, trail in @trails { @periods is some(window) and trail.last_seen <= window.last }
  claim if @periods is some(window) { @sampler.is_up_to(window) } else { @sampler.is_new() }
  claim if @has_history and @periods is some(window) {
    every _, trail in @trails {
      every sample in trail.samples {
        sample.period < window.first or @sampler.cuts.has_sample(sample.period)
      }
    }
  }

  // However busy the other periods are, each keeps its share of the samples that it was given.
  claim 0 <= @least_share <= @settings.share()
  claim if @has_history and @periods is some(window) {
    shares.keeps_shares(@sampler, @taken, window, @least_share)
  }
  claim if @has_history {
    every area: Area { thinning.count_in(@trails, area) <= area.count(@taken) }
  }
  claim if @has_history and @periods is some(window) {
    every period in window.first..=window.last {
      if @sampler.cuts.has_sample(period) { below(period, priority_count).count(@taken) > 0 }
    }
  }

  claim @sampler.requested == sampling.threshold_for(@settings.rate)

  // A rate of 1 asks for every pair.
  claim if @settings.rate == 1.0 { @sampler.requested == sampling.priority_count }

  // The capacity holds. A new tracker starts within it.
  claim @sample_count == thinning.held_count(@trails)
  claim every pub method {
    identical(@settings, old @settings)
      and if old @sample_count <= @settings.capacity { @sample_count <= @settings.capacity }
  }

  // Remembering the lowered rates takes a few numbers at most for each period of a window.
  claim @sampler.remembers_at_most(@settings.window)

  // The hash and the requested rate stay as they were given.
  claim every pub method {
    identical(@hash, old @hash) and @sampler.requested == old @sampler.requested
  }

  // A tracker that's never restored always has its history, and its full share.
  claim every pub method {
    @has_history == old @has_history and @least_share == old @least_share
  }

  // Nothing but advance can move the window by more than the longest step.
  claim every pub method except [advance] {
    if @periods is some(window) { not (old self).is_too_far(window.last) }
  }

  // The samples are always the ones that the rates call for, and none that was forgotten counts
  // again. A new tracker starts out that way.
  claim every pub method {
    if (old self).is_faithful() { @is_faithful() }
  }

// The hash only has to tell keys apart. The tracker mixes it, and adds the period.
pub fn Tracker.new(take hash: fn(K) -> u64, settings: Settings) -> Tracker<K> {
  claim result.seen.size == 0 and result.taken.size == 0 and result.is_faithful()
  claim result.forgotten.size == 0
  claim result.periods is none and result.sample_count == 0 and identical(result.settings, settings)
  claim result.has_history and result.least_share == settings.share()
  claim identical(result.hash, old hash) and result.sampler.is_new()
  claim (sampling.rate_of(result.sampler.requested) - settings.rate).abs() <= 1e-15

  Tracker {
    settings,
    hash,
    sampler: Sampler.new(settings.rate),
    periods: none,
    trails: Map(),
    sample_count: 0,
    least_share: proof_only(settings.share()),
  }
}

// Makes this the current period, so that evidence expires even while no keys arrive.
pub fn Tracker.advance(edit self, period: Int) fails Late {
  claim fails == (old self).is_over(period)
  claim if fails { identical(self, old self) } else { @has_moved_on(old @periods, period) }
  claim identical(self, Tracker { ..old self, periods: @periods })

  @periods = @window_at(period)
}

// Records that the key appeared in this period, which becomes the current one.
pub fn Tracker.observe(edit self, key: K, period: Int) fails Late | TooFarAhead {
  claim (fails Late) == (old self).is_over(period)
  claim (fails TooFarAhead) == (old self).is_too_far(period)
  claim if fails { identical(self, old self) } else { @has_moved_on(old @periods, period) }
  claim if succeeds { identical(@seen, with_sighting(old @seen, key, period)) }

  // A repeat changes nothing at all, whatever has happened since the first sighting.
  claim if (old self).is_faithful() and (old @seen).has(Sighting { key, period }) {
    identical(self, old self)
  }

  // Only a full tracker lowers a rate, and it drops no more samples than it has to.
  claim if @periods is some(window) {
    @sampler.has_same_rates(old @sampler, window)
      or (old @sample_count >= @settings.capacity and @was_lowered_to_fit(old self, window, 1))
  }

  @check_step(period)
  window = @window_at(period)
  @periods = window
  prove if (old self).is_faithful() { @is_faithful() }
  is_sampled = @record(key, window)
  if is_sampled and @sample_count > @settings.capacity { @make_room(window) }
}

// Takes the key out of the report, and returns whether it was being followed. If it turns up again,
// it's counted afresh, but a repeat within the current period is still just a repeat.
pub fn Tracker.forget(edit self, key: K) -> ignorable Bool {
  claim if (old self).is_faithful() {
    result == any sighting in @seen { (old self).is_sampled(key, sighting.period) }
  }

  claim if result {
    identical(@forgotten, old @forgotten + @seen.filter(sighting => sighting.key == key))
  } else {
    identical(self, old self)
  }

  // The window, the samples and the rates are left alone, and so are the other keys' findings.
  claim identical(self, Tracker {
    ..old self,
    forgotten_until: @forgotten_until,
    forgotten: @forgotten,
  })

  claim if @periods is some(window) { identical(@rates(window), (old self).rates(window)) }
  claim if @periods is some(window) {
    every name, trail in @trails {
      every blinds: List<Blind> {
        identical(
          @finding(name, trail, window, blinds),
          if name == key { none } else { (old self).finding(name, trail, window, blinds) },
        )
      }
    }
  }

  window = @periods else return false
  trail = @trails.get(key) else return false
  if not trail.is_followed(window, @forgotten_until.get(key)) { return false }
  spec newest = trail.samples[trail.samples.size - 1]
  prove if @is_faithful() { @is_sampled(key, newest.period) }

  // The samples stay, since the rates and their margins go by how many there are.
  @forgotten_until[key] = trail.last_seen
  @forgotten = proof_only(@forgotten + @seen.filter(sighting => sighting.key == key))
  true
}

// Reports the `top` keys with the highest guaranteed counts. In a tie, the steadier key is first.
pub fn Tracker.report(self, top: Size) -> Report<K> {
  claim result.periods == @periods and result.findings.size <= top
  claim every i in 1..result.findings.size {
    result.findings[i - 1].ranks_as_high(
      result.findings[i].guaranteed,
      result.findings[i].longest_absence,
    )
  }

  // The guaranteed count is never above the truth, and misses nothing since the key was followed.
  claim if @has_history {
    every finding in result.findings {
      result.periods is some(window)
        and finding.guaranteed <= appearances(@seen, finding.key, window.first)
        and finding.guaranteed == appearances(@seen, finding.key, finding.followed_since)
    }
  }

  // The longest absence and the last sighting are the true ones too.
  claim if @has_history {
    every finding in result.findings {
      result.periods is some(window) and history.is_true(finding, @seen, window)
    }
  }

  // A key is listed once, and is counted from the first period of the window that was sampled.
  claim result.findings.all_distinct(finding => finding.key)
  claim if @is_faithful() {
    every finding in result.findings { @is_first_sample(finding.key, finding.followed_since) }
  }

  // So nothing that was seen of a key before it was forgotten counts for it.
  claim if @is_faithful() {
    every finding in result.findings {
      every sighting in @forgotten {
        if sighting.key == finding.key { sighting.period < finding.followed_since }
      }
    }
  }

  // A key that was sampled is only left out if the report is full of keys that rank as high.
  claim if @is_faithful() and @periods is some(window) {
    every sighting in @seen {
      if @is_sampled(sighting.key, sighting.period) {
        count = appearances(@seen, sighting.key, sighting.period)
        absence = history.longest_absence(@seen, sighting.key, sighting.period, window.last)
        result.findings.any(finding => finding.key == sighting.key)
          or (result.findings.size == top
            and every finding in result.findings { finding.ranks_as_high(count, absence) })
      }
    }
  }

  // Whatever the hash, a user who asked for everything loses nothing without being told.
  claim if @is_faithful()
      and @settings.rate == 1.0
      and not result.is_rate_lowered
      and @periods is some(window) {
    result.findings.all(
      finding => finding.guaranteed
        == history.remembered(@seen, @forgotten, finding.key, window.first)
    )
      and (result.findings.size == top or every sighting in @seen {
        sighting.period < window.first
          or @forgotten.has(sighting)
          or result.findings.any(finding => finding.key == sighting.key)
      })
  }

  // The rates are the sampler's, for each period of the window.
  claim if @periods is some(window) {
    report.divides(result.stretches, window)
      and result.stretches.all(stretch => @sampler.is_rate_of(stretch))
      and result.is_rate_lowered == @sampler.is_lowered(window)
  } else {
    result.stretches.is_empty() and not result.is_rate_lowered
  }

  periods = @periods
    else return Report { periods: none, findings: [], is_rate_lowered: false, stretches: [] }

  (stretches, is_rate_lowered) = @rates(periods)
  findings = report.best(@findings(periods, estimate.blind_stretches(stretches)), top)

  // At the full rate every sighting is a sample, so a key has none from before it was followed.
  prove if @is_faithful() and @settings.rate == 1.0 and not is_rate_lowered {
    every finding in findings {
      appearances(@seen, finding.key, finding.followed_since)
        == history.remembered(@seen, @forgotten, finding.key, periods.first)
    }
  } by {
    prove every sighting in @seen {
      sighting.period < periods.first
        or @forgotten.has(sighting)
        or @is_sampled(sighting.key, sighting.period)
    }

    prove every finding in findings {
      periods.first <= finding.followed_since and every sighting in @seen {
        if sighting.key == finding.key and sighting.period >= periods.first {
          (sighting.period >= finding.followed_since) == not @forgotten.has(sighting)
        }
      }
    }
  }

  Report { periods, findings, is_rate_lowered, stretches }
}
