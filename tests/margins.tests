// Checks how large the margins are, and when they lapse. chances.tests checks that they're enough.
import quiet { Settings, Tracker }
import /test/helpers/hashes { own_number }
import ./helpers { log_keys, restored_numbers }

test "a tracker that has never been three quarters full counts on the whole rate" {
  var tracker = Tracker<Int>.new(own_number, Settings { window: 30, rate: 0.2 })
  for period in 1..=30 {
    for key in 0..1000 { tracker.observe(key, period) }
  }

  report = tracker.report(0)
  expect not report.is_rate_lowered
  expect report.chance_of_detection(1).is_near(0.2, 1e-10)
  expect report.chance_of_detection(5).is_near(0.67232, 1e-10)
}

fn after_one_period(keys: Int) -> Tracker<Int> {
  var tracker = Tracker<Int>.new(own_number, Settings { window: 30, rate: 0.5 })
  for key in 0..keys { tracker.observe(key, 1) }
  tracker
}

test "a tracker that's three quarters full has a margin, though no rate was lowered" {
  tracker = after_one_period(160_000)
  report = tracker.report(0)
  expect tracker.sample_count > 75_000 and not report.is_rate_lowered
  expect report.chance_of_detection(1).to_fixed(6) == "0.499209"
}

test "a flood's margin outlasts the report that the rate was lowered" {
  var tracker = after_one_period(250_000)
  for (period, chance) in [(31, "0.493094"), (59, "0.493094"), (60, "0.499209")] {
    tracker.advance(period)
    report = tracker.report(0)
    expect not report.is_rate_lowered and report.chance_of_detection(1).to_fixed(6) == chance
  }
}

// How much of each stretch's rate is counted on, in thousandths.
fn sure_parts(tracker: Tracker<Int>) -> List<F64> {
  tracker.report(0).stretches.map(stretch => (1000.0 * (1.0 - stretch.margin)).round())
}

test "a flood's margin lasts until the periods that were in the window with it have expired" {
  // The shares are 1 and 25.
  (window, flooded, spared) = each((1000, 825.0, 495.0), (50, 891.0, 891.0))
  var tracker = Tracker<Int>.new(own_number, Settings { window, capacity: 2500, rate: 0.5 })
  for key in 0..20_000 { tracker.observe(key, 1) }
  tracker.advance(window)
  expect sure_parts(tracker) == [flooded, spared]
  tracker.advance(2 * window - 1)
  expect sure_parts(tracker) == [spared]
  tracker.advance(2 * window)
  expect sure_parts(tracker) == [990.0]  // Its expired samples still crowd the tracker.
}

test "a margin is kept until its periods expire, however often the settings change" {
  var settings = Settings { window: 3, capacity: 4, rate: 0.5 }
  var tracker = Tracker<Int>.new(own_number, settings)
  log_keys(edit tracker, 1, 0, 100)
  before = tracker.report(0).stretches
  expect before.map(stretch => stretch.margin) == [0.25]
  for night in 2..=4 {
    expect tracker.report(0).stretches[0] == before[0]
    settings.capacity = 1_000_000 * night
    tracker = restored_numbers(tracker.save(), settings)
    log_keys(edit tracker, night, 0, 100)
  }

  // What's left is from when the second night shared a window with the flood, with room to spare.
  left = 1.0 - (1.0 - 0.5 / F64(2_000_000).sqrt()) * (1.0 - 0.5 / F64(333_333).sqrt())
  expect tracker.report(0).stretches.all(stretch => stretch.margin.is_near(left, 1e-12))
}
