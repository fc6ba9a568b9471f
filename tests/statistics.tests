// Checks what the report says about chance against what happens to thousands of keys. The hash is
// as weak as can be, and nothing is random, so each run gives the same numbers.
import quiet { Report, Settings, Tracker }

const nights = 20
const keys_of_a_kind = 2000

// Key n is of kind n % 4, and appears on the nights that are multiples of its kind's interval.
const intervals = [1, 2, 5, 20]

fn own_number(key: Int) -> u64 { u64(key) }

fn watch(settings: Settings) -> Report<Int> {
  var tracker = Tracker<Int>.new(own_number, settings)
  for night in 0..nights {
    for key in 0..4 * keys_of_a_kind {
      if night % intervals[key % 4] == 0 { tracker.observe(key, night) }
    }
  }

  tracker.report(4 * keys_of_a_kind)
}

fn share_found(report: Report<Int>, kind: Int) -> F64 {
  F64(report.findings.count(finding => finding.key % 4 == kind)) / F64(keys_of_a_kind)
}

// Three standard deviations of a share of 2,000 keys are at most this.
const noise = 0.034

test "at a steady rate, keys are found as often as the report says" {
  report = watch(Settings { window: nights, rate: 0.1 })
  expect not report.is_rate_lowered
  for kind, interval in intervals {
    expect (share_found(report, kind) - report.chance_of_detection(nights / interval)).abs() < noise
  }
}

test "when memory is short, the report states a weaker chance, which keys really have" {
  report = watch(Settings { window: nights, capacity: each(1000, 8000) })
  expect report.is_rate_lowered and report.chance_of_detection(nights) < 0.95
  for kind, interval in intervals {
    expect share_found(report, kind) > report.chance_of_detection(nights / interval) - noise
  }

  // A key that's there every night can't be luckier than the worst case.
  expect share_found(report, 0) < report.chance_of_detection(nights) + noise
}

test "with room for everything, every key is found" {
  report = watch(Settings { window: nights })
  expect report.chance_of_detection(1) == 1.0
  expect report.findings.size == 4 * keys_of_a_kind
  expect report.findings.all(finding => finding.guaranteed == nights / intervals[finding.key % 4])
}
