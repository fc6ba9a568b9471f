// Compares the tracker with a model that keeps every sighting.
import quiet { Finding, Periods, Settings, Tracker }
import splitmix

// There are few keys and short waits, so that keys repeat and windows overlap.
type Name = Int where 0 <= it < 6
type Wait = Int where 1 <= it <= 4
type Window = Int where 1 <= it <= 12
type Quarters = Int where 1 <= it <= 4
type Step = see(Name) | wait_then_see(Wait, Name) | wait(Wait)

fn hash_number(key: Int, seed: u64) -> u64 { u64.wrap(key) ^ seed }

type Model { settings: Settings, seed: u64, now: Int = 0, seen: Set<(Int, Int)> = Set() }

fn Model.periods(self) -> Periods {
  Periods { first: max(0, @now - @settings.window + 1), last: @now }
}

fn Model.is_sampled(self, key: Int, period: Int) -> Bool {
  bits = splitmix.mix(splitmix.mix(hash_number(key, @seed)) +% u64(period) *% splitmix.increment)
  F64(bits >> 11) / F64(1 << 53) < @settings.rate
}

// The periods of the window in which the key appeared.
fn Model.appearances(self, key: Int) -> List<Int> {
  var periods = List<Int>()
  for period in @periods().first..=@now {
    if @seen.has((key, period)) { periods.push(period) }
  }

  periods
}

fn Model.longest_absence(self, key: Int, since: Int) -> Int {
  var longest = 0, run = 0
  for period in since..@now {
    run = if @seen.has((key, period)) { 0 } else { run + 1 }
    longest = max(longest, run)
  }

  longest
}

fn Model.finding(self, key: Int) -> Finding<Int>? {
  appearances = @appearances(key)
  followed = appearances[(try appearances.find_where(period => @is_sampled(key, period)))..]
  Finding {
    key,
    guaranteed: followed.size,
    followed_since: followed[0],
    last_seen: followed[followed.size - 1],
    longest_absence: @longest_absence(key, followed[0]),
  }
}

fn take_step(edit tracker: Tracker<Int>, edit model: Model, step: Step) {
  match step {
    :see(key) => see(edit tracker, edit model, key)
    :wait_then_see(periods, key) => {
      model.now += periods
      see(edit tracker, edit model, key)
    }
    :wait(periods) => {
      model.now += periods
      tracker.advance(model.now)
    }
  }
}

fn see(edit tracker: Tracker<Int>, edit model: Model, key: Int) {
  tracker.observe(key, model.now)
  model.seen.add((key, model.now))
}

fn expect_agreement(tracker: Tracker<Int>, model: Model) {
  report = tracker.report(100)
  expect report.periods == model.periods()
  expect report.findings.sorted_by(finding => finding.key)
    == [0, 1, 2, 3, 4, 5].filter_map(key => model.finding(key))

  expect report.findings.map(finding => (-finding.guaranteed, finding.longest_absence)).is_sorted()
  expect tracker.report(2).findings == report.findings.first_items(2)
}

// Repeats every sighting of the current period.
fn expect_repeats_change_nothing(edit tracker: Tracker<Int>, model: Model) {
  before = tracker.report(100)
  for (key, period) in model.seen {
    if period == model.now { tracker.observe(key, period) }
    expect tracker.report(100) == before
  }
}

test "it agrees with the model" (window: Window, rate: Quarters, seed: u64, steps: List<Step>) {
  settings = Settings { window, rate: F64(rate) / 4.0 }
  var tracker = Tracker<Int>.new(hash_number(_, seed), settings), model = Model { settings, seed }
  tracker.advance(0)
  for step in steps {
    take_step(edit tracker, edit model, step)
    expect_agreement(tracker, model)
    expect_repeats_change_nothing(edit tracker, model)
  }
}
