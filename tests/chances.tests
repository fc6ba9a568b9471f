// Compares the stated chance of detection with the share of keys that's really found, on average
// over many streams. Nothing is random, so each run gives the same numbers.
import quiet { Settings, Tracker }
import /test/helpers/hashes { own_number }

// Gives each tracker keys of its own in one period. Returns the mean stated chance and share found.
fn means(capacity: Int, keys: Int, trackers: Int) -> (F64, F64) {
  var stated = 0.0, found = 0
  for run in 0..trackers {
    var tracker = Tracker<Int>.new(own_number, Settings { window: 1, capacity })
    for key in run * keys..(run + 1) * keys { tracker.observe(key, 1) }
    report = tracker.report(keys)
    stated += report.chance_of_detection(1)
    found += report.findings.size
  }

  (stated / F64(trackers), F64(found) / F64(trackers * keys))
}

test "a tracker with room for one key in 100 states no more than that chance" {
  (stated, found) = means(1, 100, 5000)
  expect found == 0.01 and stated <= 0.0105
}

test "a capacity of 20 doesn't overstate the chance" {
  (stated, found) = means(20, 200, 5000)
  expect stated <= 1.01 * found
}

test "a capacity of 1,000 states the chance to within 2%" {
  (stated, found) = means(1000, 10_000, 200)
  expect (stated / found).is_near(1.0, 0.02)
}

type Window = Int where 1 <= it <= 4
type Capacity = Int where 1 <= it <= 16
type Keys = Int where 1 <= it <= 8
type Flood = nowhere | oldest | newest

table Rate | value: F64 {
  all      | 1.0
  half     | 0.5
  fifth    | 0.2
}

// The same few keys come in every period, for two windows. One period may have a flood of others.
data Stream { window: Window, capacity: Capacity, rate: Rate, keys: Keys, flood: Flood }

// The tracker is then restored with these settings, and the few keys come for `later` more periods.
type Later = Int where 0 <= it <= 2
data Change { window: Window, capacity: Capacity, later: Later = 0 }

const runs = 1000
const flood_size = 40

// Returns the stated chance for one of the few keys, less the share of them that was found.
fn excess(stream: Stream, change: Change?, run: Int) -> F64 {
  Stream { window, capacity, rate, keys, flood } = stream
  var tracker = Tracker<Int>.new(own_number, Settings { window, capacity, rate: rate.value })
  first = 100 * run
  for period in 1..=2 * window {
    is_flooded = match flood {
      :nowhere => false
      :oldest => period == window + 1
      :newest => period == 2 * window
    }

    for n in 0..keys + if is_flooded { flood_size } else { 0 } {
      tracker.observe(first + n, period)
    }
  }

  if change is some(new) {
    settings = Settings { window: new.window, capacity: new.capacity, rate: rate.value }
    tracker = Tracker<Int>.restore(tracker.save(), own_number, settings)
    for period in 1..=new.later {
      for n in 0..keys { tracker.observe(first + n, 2 * window + period) }
    }
  }

  report = tracker.report(100)
  found = report.findings.count(finding => finding.key < first + keys)
  report.chance_of_detection(report.periods?.count() else 0) - F64(found) / F64(keys)
}

fn expect_no_overstatement(stream: Stream, change: Change? = none) {
  expect_no_excess(run => excess(stream, change, run))
}

fn expect_no_excess(excess_in: fn(Int) -> F64) {
  var sum = 0.0, squares = 0.0
  for run in 0..runs {
    each = excess_in(run)
    sum += each
    squares += each * each
  }

  // This allows four standard errors, and one run that happened to go the other way.
  expect sum <= 4.0 * (squares - sum * sum / F64(runs) + 1.0).sqrt()
}

test "the chance isn't overstated, at any capacity or rate and wherever a flood is" (
  stream: Stream,
) {
  set_time_limit(120s)
  expect_no_overstatement(stream)
}

test "below a rate of 1, a tracker that missed every key doesn't promise too much" {
  expect_no_overstatement(Stream { window: 1, capacity: 1, rate: :fifth, keys: 6, flood: :nowhere })
}

test "below a rate of 1, periods that a flood spared don't promise too much" {
  capacity = each(2, 8)  // The shares are 0 and 1.
  expect_no_overstatement(Stream { window: 4, capacity, rate: :fifth, keys: 4, flood: :newest })
}

test "the chance isn't overstated after a change of settings" (stream: Stream, change: Change) {
  set_time_limit(120s)
  expect_no_overstatement(stream, change)
}

test "more room doesn't make a tracker surer of the periods that it sampled with less" {
  (window, capacity) = each((1, 1), (4, 2), (4, 8))
  stream = Stream { window, capacity, rate: :fifth, keys: 4, flood: each(:nowhere, :newest) }
  expect_no_overstatement(stream, Change { window, capacity: 16 })
}

test "at a rate of 1, a lowered period that's left on its own doesn't promise too much" {
  expect_no_excess(run => excess_alone(run) catch e { panic("{e}") })
}

// Three periods have about a sample each, and then only the last is kept, with room for one.
fn excess_alone(run: Int) -> F64 {
  var tracker = Tracker<Int>.new(own_number, Settings { window: 8, capacity: 4 })
  for period in 1..=3 {
    for n in 0..20 { tracker.observe(100 * run + n, period) }
  }

  alone = Settings { window: 1, capacity: 1 }
  report = Tracker<Int>.restore(tracker.save(), own_number, alone).report(1)
  report.chance_of_detection(1) - F64(report.findings.size) / 20.0
}
