// Checks the stated chance of detection on short streams, most of them in tiny trackers.
// test/chances.sh has the streams that take too long unless they're optimized.
import quiet { Settings, Tracker }
import /test/helpers/detection { Means, Outcome, Watched, measure }
import /test/helpers/hashes { own_number }
import ./helpers { log_keys, restored_numbers }

// Each run has this many keys of its own, in one period.
fn one_period(capacity: Int, keys: Int, run: Int) -> Outcome {
  var tracker = Tracker<Int>.new(own_number, Settings { window: 1, capacity })
  log_keys(edit tracker, 1, run * keys, keys)
  Watched { first: run * keys, count: keys, appearances: 1 }.outcome(tracker)
}

test "a tracker with room for one key in 100 states no more than that chance" {
  Means { stated, found, .. } = measure(5000, run => one_period(1, 100, run))
  expect found == 0.01 and stated <= 0.0105
}

test "a capacity of 20 doesn't overstate the chance" {
  Means { stated, found, .. } = measure(5000, run => one_period(20, 200, run))
  expect stated <= 1.01 * found
}

test "a capacity of 1,000 states the chance to within 2%" {
  Means { stated, found, .. } = measure(200, run => one_period(1000, 10_000, run))
  expect (stated / found).is_near(1.0, 0.02)
}

type Window = Int where 1 <= it <= 4
type Capacity = Int where 1 <= it <= 16
type Keys = Int where 1 <= it <= 8
type Flood = nowhere | oldest | newest

table Rate | value: F64 {
  all      | 1.0
  half     | 0.5
  fifth    | 0.2
}

// The same few keys come in every period, for two windows. One period may have a flood of others.
data SteadyStream { window: Window, capacity: Capacity, rate: Rate, keys: Keys, flood: Flood }

// The tracker is then restored with these settings, and the few keys come for `later` more periods.
type Later = Int where 0 <= it <= 2
data Change { window: Window, capacity: Capacity, later: Later = 0 }

const runs = 1000
const flood_size = 40

fn SteadyStream.play(self, change: Change?, run: Int) -> Outcome {
  SteadyStream { window, capacity, rate, keys, flood } = self
  var tracker = Tracker<Int>.new(own_number, Settings { window, capacity, rate: rate.value })
  first = 100 * run
  for period in 1..=2 * window {
    is_flooded = match flood {
      :nowhere => false
      :oldest => period == window + 1
      :newest => period == 2 * window
    }

    log_keys(edit tracker, period, first, keys + if is_flooded { flood_size } else { 0 })
  }

  if change is some(new) {
    settings = Settings { window: new.window, capacity: new.capacity, rate: rate.value }
    tracker = restored_numbers(tracker.save(), settings)
    for period in 1..=new.later { log_keys(edit tracker, 2 * window + period, first, keys) }
  }

  appearances = tracker.report(0).periods?.count() else 0
  Watched { first, count: keys, appearances }.outcome(tracker)
}

fn expect_no_overstatement(stream: SteadyStream, change: Change? = none) {
  expect_no_excess(measure(runs, run => stream.play(change, run)))
}

// This allows four standard errors, and one run that happened to go the other way.
fn expect_no_excess(means: Means) {
  expect means.stated - means.found <= 4.0 * means.error.hypot(1.0 / F64(runs))
}

test "keys that come in every period aren't promised too much, wherever a flood is" (
  stream: SteadyStream,
) {
  set_time_limit(120s)
  expect_no_overstatement(stream)
}

test "below a rate of 1, a tracker that missed every key doesn't promise too much" {
  stream = SteadyStream { window: 1, capacity: 1, rate: :fifth, keys: 6, flood: :nowhere }
  expect_no_overstatement(stream)
}

test "below a rate of 1, periods that a flood spared don't promise too much" {
  capacity = each(2, 8)  // The shares are 0 and 1.
  stream = SteadyStream { window: 4, capacity, rate: :fifth, keys: 4, flood: :newest }
  expect_no_overstatement(stream)
}

test "keys that come in every period aren't promised too much after a change of settings" (
  stream: SteadyStream,
  change: Change,
) {
  set_time_limit(120s)
  expect_no_overstatement(stream, change)
}

test "more room doesn't make a tracker surer of the periods that it sampled with less" {
  (window, capacity) = each((1, 1), (4, 2), (4, 8))
  stream = SteadyStream { window, capacity, rate: :fifth, keys: 4, flood: each(:nowhere, :newest) }
  expect_no_overstatement(stream, Change { window, capacity: 16 })
}

test "at a rate of 1, a lowered period that's left on its own doesn't promise too much" {
  expect_no_excess(measure(runs, left_alone))
}

// Three periods have about a sample each, and then only the last is kept, with room for one.
fn left_alone(run: Int) -> Outcome {
  var tracker = Tracker<Int>.new(own_number, Settings { window: 8, capacity: 4 })
  for period in 1..=3 { log_keys(edit tracker, period, 100 * run, 20) }
  alone = restored_numbers(tracker.save(), Settings { window: 1, capacity: 1 })
  Watched { first: 100 * run, count: 20, appearances: 1 }.outcome(alone)
}
