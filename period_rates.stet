// The sampler, which knows each period's rate as a threshold. A period starts with the one that the
// user asked for, so the rate recovers as soon as there's room, and can only fall from there.
import ./cuts { Cuts }
import ./report { Periods, Stretch }
import ./sampling { Rate, Threshold, priority_count, rate_of, threshold_for }
import ./sieve { PerPeriod, Sieve }

// A period is held to the lowest of the three thresholds here. Its own and a cut can both apply, if
// the tracker was restored with another share.
pub type Sampler {
  pub readonly requested: Threshold,

  // While periods have a share, lowering gives each of them a threshold of its own.
  pub readonly own: PerPeriod = PerPeriod {},

  // With a share of 0, lowering adds a cut to `cuts.steps` instead. But `cuts.sampled` is kept up
  // whatever the share, since a tracker may later be restored with a share of 0.
  pub readonly cuts: Cuts,
}

// Periods that all have one threshold.
pub data Span { periods: Periods, threshold: Threshold }

pub fn Sampler.new(rate: Rate) -> Sampler {
  claim result.is_new() and (rate_of(result.requested) - rate).abs() <= 1e-15
  claim result.requested == threshold_for(rate)
  claim if rate == 1.0 { result.requested == priority_count }

  Sampler { requested: threshold_for(rate), cuts: Cuts.new() }
}

// Puts a saved sampler together again. Returns none if it knows of periods that are yet to come.
pub fn Sampler.of(rate: Rate, own: PerPeriod, cuts: Cuts, periods: Periods?) -> Sampler? {
  spec sampler = Sampler { requested: threshold_for(rate), own, cuts }
  spec fits = if periods is some(window) { sampler.is_up_to(window) } else { sampler.is_new() }
  claim result == if fits { sampler } else { none }

  is_valid = if periods is some(window) {
    cuts.sampled.all(run => run.last <= window.last)
      and (own.thresholds.is_empty()
        or (own.first <= window.first and i128(own.first) + own.thresholds.size - 1 <= window.last))
  } else {
    own.thresholds.is_empty() and cuts.sampled.is_empty()
  }

  if not is_valid { return none }
  Sampler { requested: threshold_for(rate), own, cuts }
}

// The length of the longest list in which it remembers rates.
pub fn Sampler.longest_list(self) -> Int {
  max(@own.thresholds.size, max(@cuts.steps.size, @cuts.sampled.size))
}

pub fn Sampler.current_threshold(self, now: Int) -> Threshold {
  claim if @cuts.end_by(now) { result == @threshold_in(now) }

  min(@own_threshold(now), @cuts.current_threshold(now))
}

pub fn Sampler.own_threshold(self, period: Int) -> Threshold {
  min(@requested, @own.get(period) else priority_count)
}

pub fn Sampler.was_thinned(self, period: Int) -> Bool {
  claim result == (@threshold_in(period) < @requested)

  @own_threshold(period) < @requested
    or (not @cuts.steps.is_empty() and @cuts.threshold_from(period).0 < @requested)
}

// The lowest threshold from this period onward, even if that has expired. The margins rely on this,
// so only `lower` and `narrow` may forget an expired period's threshold (see margin.stet).
pub fn Sampler.lowest_from(self, period: Int) -> Threshold {
  min(@own.from(period).thresholds.min() else priority_count, @cuts.lowest_from(period))
}

// Notes that the window's last period has a sample.
pub fn Sampler.note_sample(edit self, window: Periods) {
  proved require @is_up_to(window)

  claim @is_up_to(window) and @requested == old @requested and @has_same_rates(old self, window)
  claim every period in window.first..=window.last {
    @cuts.has_sample(period) == (period == window.last or (old @cuts).has_sample(period))
  }

  @cuts.note_sample(window)
}

// Holds each period of the window that has had a sample to the sieve's threshold, if that's lower.
// It may forget expired periods, so `margin.carry_before_making_room` has to come first.
pub fn Sampler.lower(edit self, window: Periods, sieve: Sieve) {
  proved require @is_up_to(window) and sieve.fits(window)

  claim @is_up_to(window) and @requested == old @requested
  claim identical(@cuts.sampled, old @cuts.sampled)
  claim every period in window.first..=window.last { @is_lowered_from(old self, sieve, period) }

  claim every size: Int {
    if (old self).remembers_at_most(size) and window.count() <= size { @remembers_at_most(size) }
  }

  if sieve.floors.thresholds.is_empty() { return @cuts.lower(window, sieve.common) }
  thresholds: List<Threshold> = List.filled_by(window.count(), at => {
    min(@own_threshold(window.first + at), sieve.threshold_in(window.first + at))
  })

  @own = PerPeriod { first: window.first, thresholds }
}

// Forgets the periods before the window, which may have just been shortened. So
// `margin.carry_before_resizing` has to come first.
pub fn Sampler.narrow(edit self, window: Periods) {
  proved require @is_up_to(window)

  claim @is_up_to(window) and @remembers_at_most(window.count())
  claim @requested == old @requested and @has_same_rates(old self, window)
  claim every period in window.first..=window.last {
    @cuts.has_sample(period) == (old @cuts).has_sample(period)
  }

  @own = @own.from(window.first)
  @cuts.narrow(window)
}

// Divides the window by the threshold with which it was sampled.
pub fn Sampler.spans(self, window: Periods) -> List<Span> {
  proved require @is_up_to(window)

  claim result.size > 0 and result[0].periods.first == window.first
  claim result[result.size - 1].periods.last == window.last
  claim every i in 1..result.size { result[i].periods.first == result[i - 1].periods.last + 1 }
  claim every span in result { @is_threshold_of(span) }
  claim result.any(span => span.threshold < @requested) == @is_lowered(window)

  var spans = List<Span>(), first = window.first
  loop {
    invariant window.first <= first <= window.last
    invariant every span in spans { @is_threshold_of(span) }
    invariant every span in spans {
      window.first <= span.periods.first and span.periods.last < first
    }

    invariant if spans.is_empty() {
      first == window.first
    } else {
      spans[0].periods.first == window.first and spans[spans.size - 1].periods.last + 1 == first
    }

    invariant every i in 1..spans.size { spans[i].periods.first == spans[i - 1].periods.last + 1 }
    invariant spans.any(span => span.threshold < @requested)
      == any period in window.first..first { @threshold_in(period) < @requested }

    span = @span_from(first, window)
    prove span.threshold == @threshold_in(first)
    if edit spans.last() is some(previous) and previous.threshold == span.threshold {
      previous.periods.last = span.periods.last
    } else {
      spans.push(span)
    }

    if span.periods.last == window.last { return spans }
    first = span.periods.last + 1
  }
}

fn Sampler.span_from(self, first: Int, window: Periods) -> Span {
  proved require @is_up_to(window) and window.first <= first <= window.last

  claim result.periods.first == first and result.periods.last <= window.last
  claim @is_threshold_of(result)

  (cut, cut_until) = @cuts.threshold_from(first)
  last = if @own.get(first) is none { min(cut_until, window.last) } else { first }
  Span { periods: Periods { first, last }, threshold: min(@own_threshold(first), cut) }
}

// The claims above are written in terms of these definitions, which are never compiled.

// The lowest threshold that the period has been held to.
pub spec fn Sampler.threshold_in(self, period: Int) -> Threshold {
  min(@own_threshold(period), @cuts.threshold_in(period))
}

pub spec fn Sampler.is_lowered(self, window: Periods) -> Bool {
  any period in window.first..=window.last { @threshold_in(period) < @requested }
}

pub spec fn Sampler.has_same_rates(self, other: Sampler, window: Periods) -> Bool {
  every period in window.first..=window.last { @threshold_in(period) == other.threshold_in(period) }
}

pub spec fn Sampler.is_lowered_from(self, before: Sampler, sieve: Sieve, period: Int) -> Bool {
  @threshold_in(period)
    == if sieve.floors.thresholds.is_empty() and not before.cuts.has_sample(period) {
      before.threshold_in(period)
    } else {
      min(before.threshold_in(period), sieve.threshold_in(period))
    }
}

pub spec fn Sampler.is_threshold_of(self, span: Span) -> Bool {
  every period in span.periods.first..=span.periods.last { span.threshold == @threshold_in(period) }
}

pub spec fn Sampler.is_rate_of(self, stretch: Stretch) -> Bool {
  every period in stretch.periods.first..=stretch.periods.last {
    stretch.rate == rate_of(@threshold_in(period))
  }
}

// All that it knows is from this window or an earlier one.
pub spec fn Sampler.is_up_to(self, window: Periods) -> Bool {
  @cuts.end_by(window.last)
    and (@own.thresholds.is_empty()
      or (@own.first <= window.first and @own.first + @own.thresholds.size - 1 <= window.last))
}

pub spec fn Sampler.remembers_at_most(self, periods: Int) -> Bool {
  @own.thresholds.size <= periods and @cuts.steps.size <= periods and @cuts.sampled.size <= periods
}

pub spec fn Sampler.is_new(self) -> Bool { @remembers_at_most(0) }
