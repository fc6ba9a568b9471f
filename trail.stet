// The evidence about one followed key.
//
// A trail doesn't list the periods in which its key appeared. It counts them, and notes the count
// at each one that was sampled. Counting can start again from any sample, so old evidence expires
// with no need to know which periods it came from.
import ./report { Periods }
import ./sampling { Priority }
import ./sieve { Area, Pick, Sieve }

pub data Sample {
  period: Int,
  priority: Priority,
  counted_before: Int,  // What the trail's count was before this period.

  // The longest absence from here to the next sample, or else to the last sighting. It's a u64
  // because two periods can be further apart than an Int can say.
  longest_absence: u64 = 0,
}

pub fn Sample.survives(self, sieve: Sieve) -> Bool { sieve.keeps(@period, @priority) }

// Whether it has neither expired nor been forgotten.
pub fn Sample.counts(self, window: Periods, forgotten_until: Int?) -> Bool {
  @period >= window.first and not (forgotten_until is some(until) and @period <= until)
}

fn Sample.pick(self) -> Pick { Pick { period: @period, priority: @priority } }

pub type Trail {
  pub readonly samples: List<Sample>,  // Oldest first.
  pub readonly last_seen: Int,
  pub readonly counted: Int,

  // This repeats part of the first sample. Most keys have no other, and making room would spend
  // most of its time fetching their lists.
  oldest: Pick,
}
  claim @samples.size > 0 and @oldest == @samples[0].pick()
  claim every sample in @samples { 0 <= sample.counted_before < @counted }
  claim every sample in @samples { sample.period + sample.longest_absence <= @last_seen }
  claim every i in 0..@samples.size {
    every j in 0..i { @samples[j].period < @samples[i].period }
  }

// What's known of a key from its first sample that counts.
pub data Evidence {
  followed_since: Int,
  last_seen: Int,
  periods: Int,
  longest_gap: Int,  // The longest absence that the key has come back from.
  longest_absence: Int,
}

pub fn Trail.new(period: Int, priority: Priority) -> Trail {
  Trail {
    samples: [Sample { period, priority, counted_before: 0 }],
    last_seen: period,
    counted: 1,
    oldest: Pick { period, priority },
  }
}

// Nothing has the time to count this far, so a restored count has room to grow without overflowing.
pub const highest_saved_count = 1 << 62

// Puts a saved trail together again. Returns none if no trail has these parts.
pub fn Trail.of(samples: [Sample], last_seen: Int, counted: Int) -> Trail? {
  claim if result is some(trail) {
    trail.samples == samples and trail.last_seen == last_seen and trail.counted == counted
  }

  claim every trail: Trail {
    if trail.samples == samples and trail.last_seen == last_seen and trail.counted == counted {
      counted > highest_saved_count or result == trail
    }
  }

  first = try samples.first()
  is_valid = counted <= highest_saved_count
    and samples.all(sample => 0 <= sample.counted_before < counted)
    and samples.all(sample => i128(sample.period) + i128(sample.longest_absence) <= last_seen)
    and every i in 1..samples.size { samples[i - 1].period < samples[i].period }
  if not is_valid { return none }
  Trail { samples, last_seen, counted, oldest: first.pick() }
}

// Counts the key's first appearance in a period. It has a priority if the pair was sampled.
pub fn Trail.add(edit self, period: Int, sampled: Priority?) {
  proved require period > @last_seen

  claim @is_extended_from(old self, period)
  claim @samples.size == old @samples.size + if sampled is none { 0 } else { 1 }
  claim every sample in old @samples { @holds(sample.period, sample.priority) }
  claim if sampled is some(priority) { @holds(period, priority) }
  claim every sample in @samples {
    (old self).holds(sample.period, sample.priority)
      or (sample.period == period and sampled == sample.priority)
  }

  claim every area: Area {
    @count_in(area)
      == (old self).count_in(area)
        + if sampled is some(priority) and area.has(period, priority) { 1 } else { 0 }
  }

  // A key that comes in every period seldom has to fetch its list.
  absence = periods_between(@last_seen, period)
  if absence > 0 {
    edit newest = @samples[@samples.size - 1]
    newest.longest_absence = max(newest.longest_absence, absence)
  }

  if sampled is some(priority) {
    @samples.push(Sample { period, priority, counted_before: @counted })
  }

  @last_seen = period
  @counted += 1
}

pub fn Trail.survives(self, sieve: Sieve) -> Bool {
  claim result == @samples.any(sample => sample.survives(sieve))

  sieve.keeps(@oldest.period, @oldest.priority)
    or @samples[1..].any(sample => sample.survives(sieve))
}

pub fn Trail.push_live_picks(self, window_start: Int, edit picks: List<Pick>) {
  claim every sieve: Sieve {
    if sieve.window_start == window_start {
      sieve.kept_count(picks) == sieve.kept_count(old picks) + @survivor_count(sieve)
    }
  }

  claim every area: Area {
    if area.first >= window_start { area.count(picks) == area.count(old picks) + @count_in(area) }
  }

  if @oldest.period >= window_start { picks.push(@oldest) }
  for sample in @samples[1..] {
    if sample.period >= window_start { picks.push(sample.pick()) }
  }
}

// Drops the samples that don't survive. Nothing is lost from the first one that does onward.
pub fn Trail.thin(edit self, sieve: Sieve) {
  proved require @survives(sieve)

  claim @is_thinned_from(old self, sieve)
  claim @samples.size == (old self).survivor_count(sieve)
  claim every area: Area { @count_in(area) <= (old self).count_in(area) }

  if @samples.size == 1 or @samples.all(sample => sample.survives(sieve)) { return }

  // This is a new list so that a key doesn't keep the memory of samples that it no longer has.
  var kept = List<Sample>()
  for at, sample in @samples {
    // A dropped sample's absence passes to the one before it, so none is forgotten.
    invariant every survivor in kept {
      longest_from(kept, survivor.period) == longest_from(@samples[..at], survivor.period)
    }

    invariant every area: Area {
      kept.count(each => area.has(each.period, each.priority))
        <= @samples[..at].count(each => area.has(each.period, each.priority))
    }

    invariant every survivor in kept { at > 0 and survivor.period <= @samples[at - 1].period }
    invariant every survivor in kept { survivor.period <= kept[kept.size - 1].period }

    if sample.survives(sieve) {
      kept.push(sample)
    } else if edit kept.last() is some(previous) {
      previous.longest_absence = max(previous.longest_absence, sample.longest_absence)
    }
  }

  @oldest = kept[0].pick()
  @samples = kept
}

// If any sample counts then the newest does, so this takes constant time.
pub fn Trail.is_followed(self, window: Periods, forgotten_until: Int?) -> Bool {
  @samples[@samples.size - 1].counts(window, forgotten_until)
}

// Returns none if no sample counts.
pub fn Trail.evidence(self, window: Periods, forgotten_until: Int?) -> Evidence? {
  proved require @last_seen <= window.last

  claim (result is not none) == @is_followed(window, forgotten_until)
  claim if result is some(evidence) {
    window.first <= evidence.followed_since <= @last_seen
      and evidence.longest_gap == longest_from(@samples, evidence.followed_since)
      and evidence.longest_absence == max(evidence.longest_gap, window.last - @last_seen - 1)
  }

  live = @samples[(try @samples.find_where(sample => sample.counts(window, forgotten_until)))..]
  first = live[0]

  var longest_gap: u64 = 0
  for sample in live { longest_gap = max(longest_gap, sample.longest_absence) }

  // The current period isn't over, so it doesn't lengthen the absence that's still going on.
  ongoing_absence = periods_between(@last_seen, window.last)
  Evidence {
    followed_since: first.period,
    last_seen: @last_seen,
    periods: @counted - first.counted_before,
    longest_gap: Int(longest_gap),
    longest_absence: Int(max(longest_gap, ongoing_absence)),
  }
}

// Leaves out both ends.
fn periods_between(earlier: Int, later: Int) -> u64 {
  if later > earlier { u64(i128(later) - i128(earlier) - 1) } else { 0 }
}

// The claims above are written in terms of these definitions, which are never compiled.

// The longest absence that the samples record, from this period onward.
pub spec fn longest_from(samples: [Sample], since: Int) -> Int {
  claim result >= 0
  claim every sample in samples {
    if sample.period >= since { sample.longest_absence <= result }
  }

  claim result == 0
    or any sample in samples { sample.period >= since and sample.longest_absence == result }

  last = samples.last() else return 0
  earlier = longest_from(samples[..samples.size - 1], since)
  if last.period >= since { max(earlier, Int(last.longest_absence)) } else { earlier }
}

// Two samples are the same but for the absence, which thinning may lengthen.
pub spec fn is_same_sample(a: Sample, b: Sample) -> Bool {
  a.period == b.period and a.priority == b.priority and a.counted_before == b.counted_before
}

pub spec fn Trail.holds(self, period: Int, priority: Int) -> Bool {
  @samples.any(sample => sample.period == period and sample.priority == priority)
}

// One more period is counted, and each earlier sample has one more absence after it.
pub spec fn Trail.is_extended_from(self, before: Trail, period: Int) -> Bool {
  @last_seen == period and @counted == before.counted + 1 and every sample in @samples {
    if sample.period == period {
      sample.counted_before == before.counted and longest_from(@samples, period) == 0
    } else {
      before.samples.any(earlier => is_same_sample(earlier, sample))
        and longest_from(@samples, sample.period)
          == max(longest_from(before.samples, sample.period), period - before.last_seen - 1)
    }
  }
}

// The count and the absences are the same, no sample is made up, and none that survives is lost.
pub spec fn Trail.is_thinned_from(self, before: Trail, sieve: Sieve) -> Bool {
  @last_seen == before.last_seen
    and @counted == before.counted
    and @samples.all(sample => sample.survives(sieve))
    and @samples.all(sample => before.samples.any(earlier => is_same_sample(earlier, sample)))
    and @samples.all(
      sample => longest_from(@samples, sample.period) == longest_from(before.samples, sample.period)
    )
    and every sample in before.samples {
      if sample.survives(sieve) { @holds(sample.period, sample.priority) }
    }
}

pub spec fn Trail.survivor_count(self, sieve: Sieve) -> Int {
  @samples.count(sample => sample.survives(sieve))
}

pub spec fn Trail.count_in(self, area: Area) -> Int {
  @samples.count(sample => area.has(sample.period, sample.priority))
}
