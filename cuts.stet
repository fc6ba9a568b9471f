// Lowers every period that has had a sample, all at once and without visiting them. That's for a
// share of 0, where the window can have many more periods than the tracker has room for samples.
import ./report { Periods }
import ./sampling { Threshold, priority_count }

// In this period, the samples with this priority or a higher one were dropped, whatever their age.
pub data Cut { period: Int, threshold: Threshold }

// A period that has had a sample is held to every cut that was made in or after it.
pub type Cuts {
  pub readonly steps: List<Cut> = [],
  pub readonly sampled: List<Periods> = [],  // The runs of periods that have had a sample.
}
  // Both the periods and the thresholds rise, since a cut replaces the earlier ones that it
  // undercuts.
  claim every i in 0..@steps.size {
    every j in 0..i {
      @steps[j].period < @steps[i].period and @steps[j].threshold < @steps[i].threshold
    }
  }

  claim every i in 0..@sampled.size {
    every j in 0..i { @sampled[j].last < @sampled[i].first }
  }

  claim every cut in @steps { @sampled.last() is some(run) and cut.period <= run.last }

pub fn Cuts.new() -> Cuts { Cuts {} }

// Puts saved cuts together again. Returns none if they're out of order, or later than every sample.
pub fn Cuts.of(steps: [Cut], sampled: [Periods]) -> Cuts? {
  claim if result is some(cuts) { cuts.steps == steps and cuts.sampled == sampled }
  claim every cuts: Cuts {
    if cuts.steps == steps and cuts.sampled == sampled { result == cuts }
  }

  is_valid = steps.all(cut => sampled.last() is some(run) and cut.period <= run.last)
    and (every i in 1..sampled.size { sampled[i - 1].last < sampled[i].first })
    and every i in 1..steps.size {
      steps[i - 1].period < steps[i].period and steps[i - 1].threshold < steps[i].threshold
    }

  if not is_valid { return none }
  Cuts { steps, sampled }
}

// Notes that the window's last period has a sample.
pub fn Cuts.note_sample(edit self, window: Periods) {
  proved require @end_by(window.last)

  claim @end_by(window.last) and identical(@steps, old @steps)
  claim every period in window.first..=window.last {
    @has_sample(period) == (period == window.last or (old self).has_sample(period))
  }

  claim every period in window.first..=window.last {
    @threshold_in(period) == (old self).threshold_in(period)
  }

  claim @sampled.size <= max(old @sampled.size, window.count())

  now = window.last
  if edit @sampled.last() is some(run) {
    if run.last == now { return }
    if run.last + 1 == now {
      run = Periods { first: max(run.first, window.first), last: now }
      return
    }
  }

  // Runs have gaps between them, so about half of them go, which keeps the average cost constant.
  if @sampled.size >= window.count() {
    @sampled.retain(run => run.last >= window.first)
    proof pigeonhole_in_range(@sampled, run => run.last, window.first, now)
  }

  @sampled.push(Periods { first: now, last: now })
}

// Lowers the threshold of each period of the window that has had a sample, if it had a higher one.
pub fn Cuts.lower(edit self, window: Periods, threshold: Threshold) {
  proved require @end_by(window.last)

  claim identical(@sampled, old @sampled)
  claim every period in window.first..=window.last {
    if @has_sample(period) {
      @threshold_in(period) == min((old self).threshold_in(period), threshold)
    }
  }

  // The cuts that have left the window are forgotten, and no period has two.
  claim @steps.size <= max(old @steps.size, window.count())

  // When a restored tracker makes room, the current period may have no sample, and is then spared.
  run = @sampled.last() else return
  latest = run.last
  if latest < window.first or threshold >= @current_threshold(latest) { return }
  @steps.retain(cut => cut.period >= window.first and cut.threshold < threshold)
  @steps.push(Cut { period: latest, threshold })
  proof pigeonhole_in_range(@steps, cut => cut.period, window.first, window.last + 1)
}

// Forgets the periods before the window, and frees their memory.
pub fn Cuts.narrow(edit self, window: Periods) {
  proved require @end_by(window.last)

  claim @end_by(window.last) and @steps.size <= window.count() and @sampled.size <= window.count()
  claim every period in window.first..=window.last {
    @has_sample(period) == (old self).has_sample(period)
      and @threshold_in(period) == (old self).threshold_in(period)
  }

  @steps.retain(cut => cut.period >= window.first)
  @sampled.retain(run => run.last >= window.first)
  @steps.shrink_to_fit()
  @sampled.shrink_to_fit()
  proof pigeonhole_in_range(@steps, cut => cut.period, window.first, window.last + 1)
  proof pigeonhole_in_range(@sampled, run => run.last, window.first, window.last + 1)
}

pub fn Cuts.current_threshold(self, now: Int) -> Threshold {
  claim if @end_by(now) { result == @threshold_in(now) }

  if @steps.last() is some(cut) and cut.period == now { cut.threshold } else { priority_count }
}

// The lowest threshold of the cuts that it still knows of, from this period onward.
pub fn Cuts.lowest_from(self, period: Int) -> Threshold {
  @steps.get(@steps.partition_point(cut => cut.period < period))?.threshold else priority_count
}

// Returns the period's threshold, and the last period of a run from there that all have the same.
pub fn Cuts.threshold_from(self, period: Int) -> (Threshold, Int) {
  claim result.1 >= period and every each in period..=result.1 { @threshold_in(each) == result.0 }

  run = @sampled.get(@sampled.partition_point(each => each.last < period))
    else return (priority_count, Int.max_value())
  if period < run.first { return (priority_count, run.first - 1) }
  cut = @steps.get(@steps.partition_point(each => each.period < period))
    else return (priority_count, Int.max_value())
  (cut.threshold, min(cut.period, run.last))
}

// The claims above are written in terms of these definitions, which are never compiled.

pub spec fn Cuts.end_by(self, now: Int) -> Bool {
  every run in @sampled { run.last <= now }
}

pub spec fn Cuts.has_sample(self, period: Int) -> Bool {
  any run in @sampled { run.first <= period <= run.last }
}

pub spec fn Cuts.threshold_in(self, period: Int) -> Threshold {
  if @has_sample(period) { lowest_since(@steps, period) } else { priority_count }
}

// The lowest threshold of the cuts that were made in or after the period.
spec fn lowest_since(steps: [Cut], period: Int) -> Threshold {
  claim every cut in steps {
    if cut.period >= period { result <= cut.threshold }
  }

  claim result == priority_count
    or any cut in steps { cut.period >= period and cut.threshold == result }

  last = steps.last() else return priority_count
  earlier = lowest_since(steps[..steps.size - 1], period)
  if last.period >= period { min(earlier, last.threshold) } else { earlier }
}
