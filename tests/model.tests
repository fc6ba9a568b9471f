// Compares the tracker with a model that keeps every sighting.
import quiet { Finding, Late, Periods, Report, Settings, TooFarAhead, Tracker }
import random
import ./draws { draw }
import /test/helpers/hashes { seeded_number }
import ./helpers { restored_numbers }

// There are few keys and short waits, so that keys repeat and windows overlap.
type Name = Int where 0 <= it < 6
type Wait = Int where 1 <= it <= 4
type Window = Int where 1 <= it <= 12
type Capacity = Int where 1 <= it <= 24
type LongestStep = Int where 0 <= it <= 4
type Quarters = Int where 1 <= it <= 4

type Step =
  | see(Name)
  | wait_then_see(Wait, Name)
  | wait(Wait)
  | go_back(Wait, Name)
  | forget(Name)
  | stop
  | restart(Change)

data Change { window: Window, capacity: Capacity, longest_step: LongestStep? = none }

// How much of the requested rate the chance of detection may count on, and of a lowered one.
data Parts { requested: F64 = 1.0, lowered: F64 = 1.0 }

// A period was held to this rate, by settings with or without a share.
data Low { period: Int, rate: F64, had_share: Bool }

type Model {
  settings: Settings,
  seed: u64,
  start: Int,
  now: Int,
  seen: Set<(Int, Int)> = Set(),
  forgotten: Set<(Int, Int)> = Set(),  // These were seen before their key was forgotten.

  // The pairs that are held as samples, and their keys in the order in which they were taken in.
  samples: List<(Int, Int)> = [],
  keys: List<Int> = [],

  // The periods whose rate isn't the requested one.
  lowered_rates: Map<Int, F64> = Map(),

  // The latest period in which the requested samples took over three quarters of the capacity.
  last_crowded: Int? = none,

  // Expired ones are forgotten at the next lowering of their kind, or when the settings change.
  lows: List<Low> = [],

  // For each period that was in the window when room was made, or the window or capacity changed.
  kept_parts: Map<Int, Parts> = Map(),
}

fn Model.periods(self) -> Periods {
  Periods { first: @now - min(@now - @start, @settings.window - 1), last: @now }
}

fn Model.each_period(self) -> List<Int> {
  List.filled_by(@periods().count(), at => @periods().first + at)
}

fn Model.rate(self, period: Int) -> F64 { @lowered_rates.get(period) else @settings.rate }

fn Model.draw(self, key: Int, period: Int) -> F64 { draw(seeded_number(key, @seed), period) }

fn Model.is_sampled(self, key: Int, period: Int) -> Bool { @draw(key, period) < @rate(period) }

fn Model.see(edit self, key: Int) {
  is_new = not @seen.has((key, @now))
  @seen.add((key, @now))
  if is_new and @is_sampled(key, @now) {
    @samples.push((key, @now))
    @keys.push_unique(key)
    if @samples.size > @settings.capacity { @make_room() }
  }

  @note_crowding()
}

fn Model.forget(edit self, key: Int) -> Bool {
  if @finding(key) is none { return false }
  for (name, period) in @seen {
    if name == key { @forgotten.add((name, period)) }
  }

  true
}

fn Model.restart(edit self, settings: Settings) {
  Settings { window, capacity, .. } = @settings
  is_resized = (window, capacity) != (settings.window, settings.capacity)
  if is_resized { @keep(@parts(@lows)) }
  if (settings.window < window or settings.capacity < capacity) and @lowest_rate() < settings.rate {
    @keep(Parts { lowered: 1.0 - 0.5 / F64(settings.capacity).sqrt() })
  }

  @start = @periods().first
  @settings = settings
  first = @periods().first
  if is_resized { @lows.retain(low => low.period >= first) }
  if @samples.size > settings.capacity { @make_room() }
  @note_crowding()
}

fn Model.keep(edit self, parts: Parts) {
  for period in @each_period() {
    edit kept = @kept_parts.get_or_insert(period, Parts {})
    kept.requested = min(kept.requested, parts.requested)
    kept.lowered = min(kept.lowered, parts.lowered)
  }
}

fn Model.note_crowding(edit self) {
  wanted = @seen.count(((name, period)) => {
    period >= @periods().first and @draw(name, period) < @settings.rate
  })

  if 4 * wanted > 3 * @settings.capacity { @last_crowded = @now }
}

// The lowest rate that lets this draw through.
fn just_above(highest: F64) -> F64 { highest + 1.0 / F64(1 << 53) }

// The draws of the period's samples, from the lowest.
fn Model.draws_in(self, period: Int) -> List<F64> {
  @samples.filter(((_, each)) => each == period).map(((key, _)) => @draw(key, period)).sorted()
}

// How many samples the period would have at the requested rate.
fn Model.wanted_in(self, period: Int) -> Int {
  @seen.count(((key, each)) => each == period and @draw(key, period) < @settings.rate)
}

// Drops the expired samples. Each period's share of the rest is safe, and of the others, those with
// the highest draws go until three quarters of the capacity is used.
fn Model.make_room(edit self) {
  window = @periods()
  live = @samples.filter(((_, period)) => period >= window.first)
  share = @settings.capacity / (2 * @settings.window)
  var spare = List<F64>()
  for period in window.first..=window.last {
    draws = @draws_in(period)
    spare.extend(draws[min(share, draws.size)..])
  }

  excess = live.size - (3 * @settings.capacity).ceil_div(4)
  @keep(@parts(@lows.filter(low => excess > 0 and not low.had_share)))
  if excess > 0 {
    @lows.retain(low => low.period >= window.first or low.had_share != (share > 0))
    common = just_above(spare.sorted()[spare.size - excess - 1])
    for period in window.first..=window.last {
      // Only a change of settings can leave a period that was thinned with less than its share.
      is_busy = @wanted_in(period) > share or @rate(period) < @settings.rate
      if is_busy and @draws_in(period).size >= share {
        floor = if share == 0 { 0.0 } else { just_above(@draws_in(period)[share - 1]) }
        @lowered_rates[period] = min(@rate(period), max(common, floor))
        @lows.push(Low { period, rate: max(common, floor), had_share: share > 0 })
      }
    }
  }

  @samples = live.filter(((key, period)) => @is_sampled(key, period))
  @keys = @keys.filter(key => @samples.any(((name, _)) => name == key))
}

// The periods of the window in which the key appeared, since it was last forgotten.
fn Model.appearances(self, key: Int) -> List<Int> {
  var periods = List<Int>()
  for period in @periods().first..=@now {
    if @seen.has((key, period)) and not @forgotten.has((key, period)) { periods.push(period) }
  }

  periods
}

fn Model.longest_absence(self, key: Int, since: Int) -> Int {
  var longest = 0, run = 0
  for period in since..@now {
    run = if @seen.has((key, period)) { 0 } else { run + 1 }
    longest = max(longest, run)
  }

  longest
}

fn Model.estimate(self, followed: [Int]) -> F64 {
  since = followed[0]
  var longest_step = 1
  for i in 1..followed.size {
    longest_step = max(longest_step, followed[i] - followed[i - 1])
  }

  var due = since - min(longest_step, since - @periods().first)
  while due < since and @rate(due) == 1.0 { due += 1 }
  if due == since { return 0.0 }
  rate = @rate(due)
  pace = F64(followed.size - 1) / F64(@now - since + 1)
  min(pace * F64(@partly_sampled_before(since)), (1.0 - rate) / rate)
}

fn Model.partly_sampled_before(self, until: Int) -> Int {
  var count = 0
  for period in @periods().first..until {
    if @rate(period) < 1.0 { count += 1 }
  }

  count
}

fn Model.finding(self, key: Int) -> Finding<Int>? {
  appearances = @appearances(key)
  first = try appearances.find_where(period => @is_sampled(key, period))
  followed = appearances[first..]
  Finding {
    key,
    guaranteed: followed.size,
    estimated_missed: @estimate(followed),
    followed_since: followed[0],
    last_seen: followed[followed.size - 1],
    longest_absence: @longest_absence(key, followed[0]),
  }
}

fn take_step(edit tracker: Tracker<Int>, edit model: Model, step: Step) {
  match step {
    :see(key) => see(edit tracker, edit model, key)
    :wait_then_see(periods, key) => {
      if model.settings.longest_step is some(longest) and periods > longest {
        // The model is left alone, so any trace of this call is a disagreement.
        too_far = TooFarAhead { period: model.now + periods, current: model.now }
        expect (tracker.observe(key, too_far.period) fails TooFarAhead(e)) and e == too_far
      } else {
        model.now += periods
        see(edit tracker, edit model, key)
      }
    }
    :wait(periods) => {
      model.now += periods
      tracker.advance(model.now)
    }
    :go_back(periods, key) => if model.now.checked_sub(periods) is some(period) {
      // The model is left alone, so any trace of these calls is a disagreement.
      late = Late { period, current: model.now }
      expect (tracker.observe(key, period) fails Late(refusal)) and refusal == late
      expect (tracker.advance(period) fails refusal) and refusal == late
    }
    :forget(key) => {
      saved = tracker.save()
      was_followed = model.forget(key)
      expect tracker.forget(key) == was_followed
      expect was_followed or tracker.save() == saved
    }
    :stop => tracker = restored_numbers(tracker.save(), model.settings, model.seed)
    :restart(Change { window, capacity, longest_step }) => {
      model.restart(Settings { ..model.settings, window, capacity, longest_step })
      tracker = restored_numbers(tracker.save(), model.settings, model.seed)
    }
  }
}

fn see(edit tracker: Tracker<Int>, edit model: Model, key: Int) {
  tracker.observe(key, model.now)
  model.see(key)
}

fn expect_agreement(tracker: Tracker<Int>, model: Model) {
  report = tracker.report(100)
  expect report.periods == model.periods()
  expect report.findings.sorted_by(finding => finding.key)
    == [0, 1, 2, 3, 4, 5].filter_map(key => model.finding(key))

  ranks = report.findings.map(finding => {
    (
      -finding.guaranteed,
      finding.longest_absence,
      model.keys.find(finding.key) else panic("no key"),
    )
  })

  expect ranks.is_sorted()
  expect report.findings.all(finding => {
    F64(finding.guaranteed) <= finding.estimated_total() <= F64(model.periods().count())
  })

  // A period that was sampled in full can't have hidden a key.
  expect report.findings.all(finding => {
    finding.estimated_missed <= F64(model.partly_sampled_before(finding.followed_since))
  })

  expect tracker.report(2).findings == report.findings.first_items(2)
}

fn expect_honest_rates(report: Report<Int>, model: Model) {
  for period in model.periods().first..=model.now {
    stretches = report.stretches.filter(each => each.periods.first <= period <= each.periods.last)
    expect stretches.map(stretch => stretch.rate) == [model.rate(period)]
  }

  rates = report.stretches.map(stretch => stretch.rate)
  expect rates.all(rate => rate <= model.settings.rate)
  expect report.stretches.sum(each => each.periods.last - each.periods.first + 1)
    == model.now - model.periods().first + 1

  expect report.is_rate_lowered == rates.any(rate => rate < model.settings.rate)
  if report.is_rate_lowered {
    expect model.last_crowded is some(period) and period >= model.periods().first
  }
}

// The chance that a key which appeared in periods with just these rates had one of them sampled.
fn chance(rates: [F64]) -> F64 {
  var miss = 1.0
  for rate in rates { miss *= 1.0 - rate }
  1.0 - miss
}

fn Model.lowest_rate(self) -> F64 {
  @each_period().map(each => @rate(each)).min() else @settings.rate
}

// The parts that the current settings call for, given these lowered rates. Each of those counts for
// as long as a period that was in the window with it is still there.
fn Model.parts(self, lows: [Low]) -> Parts {
  Settings { window, capacity, rate: requested, .. } = @settings
  recent = lows.filter(low => i128(@periods().first) - i128(low.period) < window)
  lowest = min(requested, recent.map(low => low.rate).min() else requested)
  is_roomy = lowest == requested and 4 * @samples.size < 3 * capacity
  if requested == 1.0 or is_roomy { return Parts {} }
  part = 1.0 - 0.5 / F64(capacity).sqrt()
  if lowest == requested { return Parts { requested: part, lowered: part } }
  share = capacity / (2 * window)
  if share == 0 {
    return Parts { requested: part * lowest / requested, lowered: part }
  }

  // These capacities are too small for a lowered period to be let off any of this.
  of_share = 1.0 - 0.5 / F64(share).sqrt()
  Parts { requested: part * of_share, lowered: part * of_share }
}

// The rate that the chance of detection may count on. A stretch goes by its first period.
fn Model.sure_rate(self, period: Int) -> F64 {
  rate = @rate(period)
  var first = period
  while first > @periods().first and @rate(first - 1) == rate { first -= 1 }
  kept = @kept_parts.get(first) else Parts {}
  parts = @parts(@lows)
  if_spared = @settings.rate * min(parts.requested, kept.requested)
  if rate == @settings.rate { return if_spared }
  min(if_spared, rate * min(parts.lowered, kept.lowered))
}

fn expect_honest_chances(report: Report<Int>, model: Model) {
  lowest_first = model.each_period().map(period => model.sure_rate(period)).sorted()
  for count in 0..=lowest_first.size + 1 {
    worst = chance(lowest_first.first_items(count))
    expect report.chance_of_detection(count).is_near(worst, 1e-12)
  }

  // No key is promised a better chance than it had.
  for key in 0..6 {
    rates = model.appearances(key).map(period => model.rate(period))
    expect report.chance_of_detection(rates.size) <= chance(rates) + 1e-12
  }
}

// Repeats every sighting of the current period.
fn expect_repeats_change_nothing(edit tracker: Tracker<Int>, model: Model) {
  before = tracker.report(100)
  for (key, period) in model.seen {
    if period == model.now { tracker.observe(key, period) }
    expect tracker.report(100) == before
  }
}

// Where among the Ints a run takes place.
type Era = from_zero | across_zero | from_smallest | up_to_largest

fn first_period(era: Era, steps: [Step]) -> Int {
  length = steps.sum(step => match step {
    :wait(periods) | :wait_then_see(periods, _) => Int(periods)
    :see(_) | :go_back(_, _) | :forget(_) | :stop | :restart(_) => 0
  })

  match era {
    :from_zero => 0
    :across_zero => -1 - length / 2
    :from_smallest => Int.min_value()
    :up_to_largest => Int.max_value() - length
  }
}

fn compare(settings: Settings, seed: u64, era: Era, steps: [Step]) {
  start = first_period(era, steps)
  var tracker = Tracker<Int>.new(seeded_number(_, seed), settings)
  var model = Model { settings, seed, start, now: start }
  tracker.advance(start)
  for step in steps {
    take_step(edit tracker, edit model, step)
    expect tracker.sample_count == model.samples.size <= model.settings.capacity
    expect_agreement(tracker, model)
    expect_honest_rates(tracker.report(0), model)
    expect_honest_chances(tracker.report(0), model)
    expect_repeats_change_nothing(edit tracker, model)
  }
}

data Setup {
  window: Window,
  capacity: Capacity,
  rate: Quarters,
  longest_step: LongestStep?,
  seed: u64,
  era: Era,
}

test "it agrees with the model" (setup: Setup, steps: List<Step>) {
  Setup { window, capacity, rate, longest_step, seed, era } = setup
  settings = Settings { window, capacity, rate: F64(rate) / 4.0, longest_step }
  compare(settings, seed, era, steps)
  compare(settings, seed, era, steps.filter(step => not (step is :stop | :restart(_))))
  compare(settings, seed, era, steps.filter(step => not (step is :forget(_))))
}

// Generated lists are short, and seldom fill the tracker several times over.
test "it agrees with the model through long runs of busy and idle periods" {
  seed = u64(each(0..4))
  var rng = random.new(seed), steps = List<Step>()
  for at in 0..300 {
    key = rng.below(6)
    is_waiting = rng.below(if at / 50 % 2 == 0 { 8 } else { 2 }) == 0
    steps.push(if is_waiting { :wait_then_see(1 + rng.below(2), key) } else { :see(key) })
    if at % 10 == 9 { steps.push(:go_back(1 + at % 3, key)) }
  }

  compare(Settings { window: each(3, 12), capacity: each(1, 8, 20) }, seed, each(Era.all), steps)
}

// The shares go from 0 to more and back, while the tracker is full.
test "it agrees with the model through long runs in which the settings keep changing" {
  seed = u64(each(0..12))
  var rng = random.new(seed), steps = List<Step>()
  for _ in 0..300 {
    steps.push(match rng.below(20) {
      0 => :stop
      1 | 2 => :restart(Change { window: 1 + rng.below(6), capacity: 1 + rng.below(16) })
      3 => :wait(1)
      4 | 5 => :wait_then_see(1, rng.below(6))
      else => :see(rng.below(6))
    })
  }

  settings = Settings { window: 4, capacity: 6, rate: each(1.0, 0.5) }
  compare(settings, seed, Era.all[Int(seed % 4)], steps)
}

// Forgotten samples are thinned, saved and dropped, before and after their keys come back.
test "it agrees with the model through long runs in which keys keep being forgotten" {
  seed = u64(each(0..8))
  var rng = random.new(seed), steps = List<Step>()
  for _ in 0..300 {
    steps.push(match rng.below(30) {
      0 => :stop
      1 => :restart(Change { window: 1 + rng.below(12), capacity: 1 + rng.below(24) })
      2..=5 => :forget(rng.below(6))
      6..=11 => :wait_then_see(1 + rng.below(2), rng.below(6))
      else => :see(rng.below(6))
    })
  }

  settings = Settings { window: 8, capacity: 12, rate: each(1.0, 0.5) }
  compare(settings, seed, Era.all[Int(seed % 4)], steps)
}
