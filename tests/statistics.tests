// Checks what the report says about chance against what happens to thousands of keys. The hash is
// as weak as can be, and nothing is random, so each run gives the same numbers.
import quiet { Finding, Report, Settings, Tracker }
import /test/helpers/hashes { own_number }

const nights = 20
const keys_of_a_kind = 2000

// Key n is of kind n % 4, and appears on the nights that are multiples of its kind's interval.
const intervals = [1, 2, 5, 20]

fn watch(settings: Settings) -> Report<Int> {
  var tracker = Tracker<Int>.new(own_number, settings)
  for night in 0..nights {
    for key in 0..4 * keys_of_a_kind {
      if night % intervals[key % 4] == 0 { tracker.observe(key, night) }
    }
  }

  tracker.report(4 * keys_of_a_kind)
}

fn share_found(report: Report<Int>, kind: Int) -> F64 {
  F64(report.findings.count(finding => finding.key % 4 == kind)) / F64(keys_of_a_kind)
}

// Three standard deviations of a share of 2,000 keys are at most this.
const noise = 0.034

test "at a steady rate, keys are found as often as the report says" {
  report = watch(Settings { window: nights, rate: 0.1 })
  expect not report.is_rate_lowered
  for kind, interval in intervals {
    expect (share_found(report, kind) - report.chance_of_detection(nights / interval)).abs() < noise
  }
}

test "when memory is short, the report states a weaker chance, which keys really have" {
  report = watch(Settings { window: nights, capacity: each(1000, 8000) })
  expect report.is_rate_lowered and report.chance_of_detection(nights) < 0.95
  for kind, interval in intervals {
    expect share_found(report, kind) > report.chance_of_detection(nights / interval) - noise
  }

  // A key that's there every night can't be luckier than the worst case.
  expect share_found(report, 0) < report.chance_of_detection(nights) + noise
}

test "with room for everything, every key is found" {
  report = watch(Settings { window: nights })
  expect report.chance_of_detection(1) == 1.0
  expect report.findings.size == 4 * keys_of_a_kind
  expect report.findings.all(finding => finding.guaranteed == nights / intervals[finding.key % 4])
}

// The mean distance of the guaranteed counts from the truth, and that of the estimates.
fn mean_errors(findings: [Finding<Int>], truth: Int) -> (F64, F64) {
  var of_guarantees = 0.0, of_estimates = 0.0
  for finding in findings {
    of_guarantees += F64(truth - finding.guaranteed)
    of_estimates += (F64(truth) - finding.estimated_total()).abs()
  }

  (of_guarantees / F64(findings.size), of_estimates / F64(findings.size))
}

test "for a steady key, the estimate is much nearer the truth than the guaranteed count" {
  kind = each(0, 1)
  report = watch(Settings { window: nights, rate: 0.1 })
  findings = report.findings.filter(finding => finding.key % 4 == kind)
  (of_guarantees, of_estimates) = mean_errors(findings, nights / intervals[kind])
  expect of_estimates < 0.6 * of_guarantees
}

test "a key that was seen in one period is never estimated to be persistent" {
  var tracker = Tracker<Int>.new(own_number, Settings { window: nights, rate: 0.1 })
  for key in 0..100 * nights { tracker.observe(key, key / 100) }
  findings = tracker.report(100 * nights).findings
  expect findings.size > 100 and findings.all(finding => finding.estimated_total() == 1.0)
}

test "at the full rate, nothing is estimated for a key that began late" {
  var tracker = Tracker<Int>.new(own_number, Settings { window: nights })
  tracker.advance(0)
  for night in 10..nights { tracker.observe(7, night) }
  expect tracker.report(1).findings[0].estimated_total() == 10.0
}
