// Says which samples survive when a full tracker makes room.
import ./report { Periods }
import ./sampling { Priority, Threshold }

// What decides a sample's fate.
pub data Pick { period: Int, priority: Priority }

// One threshold for each period, from `first` onward.
pub data PerPeriod { first: Int = 0, thresholds: List<Threshold> = [] }

pub fn PerPeriod.get(self, period: Int) -> Threshold? {
  @thresholds.get(try period.checked_sub(@first))
}

// Leaves out the periods before this one.
pub fn PerPeriod.from(self, period: Int) -> PerPeriod {
  skipped = (i128(period) - i128(@first)).clamp(0, @thresholds.size)
  PerPeriod { first: max(@first, period), thresholds: @thresholds[Int(skipped)..] }
}

// One threshold is common to the whole window, but no period is held to less than its floor.
pub data Sieve { window_start: Int, common: Threshold, floors: PerPeriod = PerPeriod {} }

pub fn Sieve.keeps(self, period: Int, priority: Priority) -> Bool {
  period >= @window_start and priority < @threshold_in(period)
}

pub fn Sieve.threshold_in(self, period: Int) -> Threshold {
  max(@common, @floors.get(period) else 0)
}

// Claims are written in terms of these definitions, which are never compiled.

// It has a floor for each period of the window, or else has none.
pub spec fn Sieve.fits(self, window: Periods) -> Bool {
  @floors.thresholds.is_empty()
    or (@floors.first == window.first and @floors.thresholds.size == window.count())
}

pub spec fn Sieve.kept_count(self, picks: [Pick]) -> Int {
  picks.count(pick => @keeps(pick.period, pick.priority))
}

// The samples from `first` to `last` whose priorities are at least `low` and less than `high`.
pub spec data Area { first: Int, last: Int, low: Int, high: Int }

pub spec fn Area.has(self, period: Int, priority: Int) -> Bool {
  @first <= period <= @last and @low <= priority < @high
}

pub spec fn Area.count(self, picks: [Pick]) -> Int {
  picks.count(pick => @has(pick.period, pick.priority))
}

// The period's samples that this threshold lets through.
pub spec fn below(period: Int, threshold: Int) -> Area {
  Area { first: period, last: period, low: 0, high: threshold }
}

// The window's samples that have just this priority, as they do if their keys have the same hash.
pub spec fn ties(window: Periods, priority: Priority) -> Area {
  Area { first: window.first, last: window.last, low: priority, high: priority + 1 }
}
