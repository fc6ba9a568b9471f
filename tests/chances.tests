// Compares the stated chance of detection with the share of keys that's really found, on average
// over many streams. Nothing is random, so each run gives the same numbers.
import quiet { Settings, Tracker }

fn own_number(key: Int) -> u64 { u64(key) }

// Gives each tracker keys of its own in one period. Returns the mean stated chance and share found.
fn means(capacity: Int, keys: Int, trackers: Int) -> (F64, F64) {
  var stated = 0.0, found = 0
  for run in 0..trackers {
    var tracker = Tracker<Int>.new(own_number, Settings { window: 1, capacity })
    for key in run * keys..(run + 1) * keys { tracker.observe(key, 1) }
    report = tracker.report(keys)
    stated += report.chance_of_detection(1)
    found += report.findings.size
  }

  (stated / F64(trackers), F64(found) / F64(trackers * keys))
}

test "a tracker with room for one key in 100 states no more than that chance" {
  (stated, found) = means(1, 100, 5000)
  expect found == 0.01 and stated <= 0.0105
}

test "a capacity of 20 doesn't overstate the chance" {
  (stated, found) = means(20, 200, 5000)
  expect stated <= 1.01 * found
}

test "a capacity of 1,000 states the chance to within 2%" {
  (stated, found) = means(1000, 10_000, 200)
  expect (stated / found).is_near(1.0, 0.02)
}
