// Decides which key and period pairs are sampled. Each pair has a priority that looks random but
// depends only on the pair, and is sampled if that's below a threshold.
import splitmix
import ./report { Periods, Stretch, divides, rates_rise }

// Priorities have 53 bits, so that a threshold converts to a float exactly.
pub const priority_count = 1 << 53

pub type Priority = Int where 0 <= it < priority_count
pub type Threshold = Int where 0 <= it <= priority_count

// The share of key and period pairs to sample.
pub type Rate = F64 where 0.0 < it <= 1.0

// The key's hash is mixed before the period is added, so that even a hash as weak as a key's own
// number gives unrelated priorities to neighboring keys and periods.
pub fn priority_of(key_hash: u64, period: Int) -> Priority {
  Int(splitmix.mix(splitmix.mix(key_hash) +% u64.wrap(period) *% splitmix.increment) >> 11)
}

fn threshold_for(rate: Rate) -> Threshold {
  claim never panics
  claim (rate_of(result) - rate).abs() <= 1e-15
  claim if rate == 1.0 { result == priority_count }

  (rate * F64(priority_count)).ceil().to_int(0, priority_count) else panic("a rate is at most 1")
}

// The share of all priorities that are below the threshold.
pub fn rate_of(threshold: Threshold) -> F64 {
  claim 0.0 <= result <= 1.0

  F64(threshold) / F64(priority_count)
}

// Returns the highest threshold under the limit that lets at most `room` of these priorities
// through. Each pass halves the range and drops the priorities outside it, so it's about linear in
// time.
pub fn threshold_to_fit(
  take priorities: List<Priority>,
  room: Size,
  limit: Threshold,
) -> Threshold {
  proved require priorities.size > room and priorities.all(priority => priority < limit)

  claim result < limit and (old priorities).count(priority => priority < result) <= room
  claim (old priorities).count(priority => priority <= result) > room

  spec all = priorities
  var low: Threshold = 0, high = limit, passed = 0
  while high - low > 1 {
    invariant low < high <= limit and 0 <= passed <= room
    invariant passed + priorities.size > room
    invariant priorities.all(priority => low <= priority < high)
    invariant every bound in low..=high {
      all.count(priority => priority < bound)
        == passed + priorities.count(priority => priority < bound)
    }

    decreases high - low

    middle = low + (high - low) / 2
    below = priorities.count(priority => priority < middle)
    if passed + below <= room {
      priorities.retain(priority => priority >= middle)
      passed += below
      low = middle
    } else {
      priorities.retain(priority => priority < middle)
      high = middle
    }
  }

  low
}

// In this period, the samples with this priority or a higher one were dropped, whatever their age.
pub data Cut { period: Int, threshold: Threshold }

// Knows each period's threshold. A period starts with the one that the user asked for, so the rate
// recovers as soon as there's room, and every cut made in or after that period lowers it.
pub type Sampler { pub readonly requested: Threshold, pub readonly cuts: List<Cut> = [] }
  claim every cut in @cuts { cut.threshold < @requested }

  // Both the periods and the thresholds rise, since a cut replaces the earlier ones that it
  // undercuts.
  claim every i in 0..@cuts.size {
    every j in 0..i {
      @cuts[j].period < @cuts[i].period and @cuts[j].threshold < @cuts[i].threshold
    }
  }

pub fn Sampler.new(rate: Rate) -> Sampler {
  claim result.cuts.is_empty() and (rate_of(result.requested) - rate).abs() <= 1e-15
  claim if rate == 1.0 { result.requested == priority_count }

  Sampler { requested: threshold_for(rate) }
}

pub fn Sampler.current_threshold(self, now: Int) -> Threshold {
  claim if @cuts.all(cut => cut.period <= now) { result == @threshold_in(now) }

  if @cuts.last() is some(cut) and cut.period == now { cut.threshold } else { @requested }
}

// Lowers the threshold of every period in the window that had a higher one.
pub fn Sampler.lower(edit self, window: Periods, threshold: Threshold) {
  proved require threshold < @current_threshold(window.last)
  proved require every cut in @cuts { cut.period <= window.last }

  claim every period in window.first..=window.last {
    @threshold_in(period) == min((old self).threshold_in(period), threshold)
  }

  // The cuts that have left the window are forgotten, and no period has two.
  claim @cuts.size <= window.count()

  @cuts.retain(cut => cut.period >= window.first and cut.threshold < threshold)
  @cuts.push(Cut { period: window.last, threshold })
  proof pigeonhole_in_range(@cuts, cut => cut.period, window.first, window.last + 1)
}

pub fn Sampler.is_lowered(self, window: Periods) -> Bool {
  claim result == any period in window.first..=window.last { @threshold_in(period) < @requested }

  @cuts.any(cut => cut.period >= window.first)
}

// Divides the window by the rate at which it was sampled.
pub fn Sampler.stretches(self, window: Periods) -> List<Stretch> {
  proved require every cut in @cuts { cut.period <= window.last }

  claim divides(result, window) and rates_rise(result)
  claim every stretch in result { @is_rate_of(stretch) }

  var stretches = List<Stretch>(), first = window.first
  for at, cut in @cuts {
    invariant window.first <= first <= window.last
    invariant every i in 0..at { @cuts[i].period < first }
    invariant rates_rise(stretches)
    invariant every stretch in stretches { @is_rate_of(stretch) }
    invariant if stretches.last() is some(stretch) {
      at > 0
        and first == @cuts[at - 1].period + 1
        and stretch.rate == rate_of(@cuts[at - 1].threshold)
    }

    if cut.period < first { continue }
    prove if at > 0 { rate_of(@cuts[at - 1].threshold) <= rate_of(cut.threshold) }
    periods = Periods { first, last: cut.period }
    stretches.push(Stretch { periods, rate: rate_of(cut.threshold) })
    if cut.period == window.last { return stretches }
    first = cut.period + 1
  }

  stretches.push(Stretch {
    periods: Periods { first, last: window.last },
    rate: rate_of(@requested),
  })

  stretches
}

// The claims above are written in terms of these definitions, which are never compiled.

// The lowest threshold that the period has been held to.
pub spec fn Sampler.threshold_in(self, period: Int) -> Threshold {
  claim result <= @requested
  claim every cut in @cuts {
    if cut.period >= period { result <= cut.threshold }
  }

  claim result == @requested
    or any cut in @cuts { cut.period >= period and cut.threshold == result }

  @cuts.first_where(cut => cut.period >= period)?.threshold else @requested
}

pub spec fn Sampler.is_rate_of(self, stretch: Stretch) -> Bool {
  every period in stretch.periods.first..=stretch.periods.last {
    stretch.rate == rate_of(@threshold_in(period))
  }
}
