// Tells a tracker to forget a fault that has been mended.
import quiet { Finding, Late, Periods, Report, Settings, Tracker }
import /test/helpers/hashes { hash_text, own_number }
import ./helpers { counts, month, restored_texts }
import ./trackers { mended, three_weeks }

// A finding with nothing estimated, as all are at a rate of 1.
fn exact(key: Text, guaranteed: Int, since: Int, last_seen: Int, absence: Int) -> Finding<Text> {
  Finding {
    key,
    guaranteed,
    estimated_missed: 0.0,
    followed_since: since,
    last_seen,
    longest_absence: absence,
  }
}

test "a forgotten key leaves the report, and only a followed key can be forgotten" {
  var tracker = mended()
  report = tracker.report(10)
  expect report.periods == Periods { first: 1, last: 21 }
  expect report.findings == [exact("disk full", 3, 7, 21, 6)]
  expect not tracker.forget("backup failed") and not tracker.forget("timeout")
  expect tracker.report(10) == report
}

fn expect_a_fresh_count(take tracker: Tracker<Text>) {
  for night in [24, 27] { tracker.observe("backup failed", night) }
  expect tracker.report(10).findings
    == [exact("disk full", 3, 7, 21, 6), exact("backup failed", 2, 24, 27, 2)]

  tracker.advance(40)
  disk_full = exact("disk full", 2, 14, 21, 18)
  expect tracker.report(10).findings == [exact("backup failed", 2, 24, 27, 12), disk_full]
  expect tracker.forget("backup failed")
  expect tracker.report(10).findings == [disk_full]
}

test "a fault that comes back is counted afresh, and can be forgotten again" {
  expect_a_fresh_count(mended())
}

test "a forgotten key can come back in the current period, but not in one that's over" {
  var tracker = mended()
  expect tracker.observe("backup failed", 20) fails Late { period: 20, current: 21 }
  tracker.observe("backup failed", 21)
  expect tracker.report(10).findings[1] == exact("backup failed", 1, 21, 21, 0)
}

test "a repeat doesn't bring back a key that was forgotten in the same period" {
  var tracker = three_weeks()
  expect tracker.forget("disk full")
  saved = tracker.save()
  tracker.observe("disk full", 21)
  expect counts(tracker, 10) == [("backup failed", 20)] and tracker.save() == saved
  tracker.observe("disk full", 22)
  expect tracker.report(10).findings[1] == exact("disk full", 1, 22, 22, 0)
}

test "a forgotten key that comes back keeps its place among ties" {
  var tracker = Tracker<Int>.new(own_number, month)
  tracker.observe(1, 1)
  expect tracker.forget(1)
  for key in [2, 1] { tracker.observe(key, 2) }
  expect counts(tracker) == [(1, 1), (2, 1)]
  expect tracker.report(10).findings.all(finding => finding.followed_since == 2)
}

test "forgetting mended faults lets a new one into the top ten" {
  var tracker = Tracker<Text>.new(hash_text, month)
  for night in 1..=30 {
    for n in 0..10 { tracker.observe("fault {n}", night) }
  }

  for night in 31..=33 { tracker.observe("new fault", night) }
  expect counts(tracker, 10) == List.filled_by(10, n => ("fault {n}", 27))
  for n in [0, 4, 9] { expect tracker.forget("fault {n}") }
  expect counts(tracker, 10)
    == [1, 2, 3, 5, 6, 7, 8].map(n => ("fault {n}", 27)) + [("new fault", 3)]
}

fn without(report: Report<Int>, key: Int) -> Report<Int> {
  Report { ..report, findings: report.findings.filter(finding => finding.key != key) }
}

test "a crowded tracker keeps its rates and its other findings, then and later" {
  var plain =
    Tracker<Int>.new(own_number, Settings { ..month, capacity: 1000, rate: each(1.0, 0.5) })
  for night in 1..=30 {
    for key in 0..2000 { plain.observe(key, night) }
  }

  var tracker = copy plain
  first = plain.report(1).findings[0].key
  expect tracker.forget(first)
  expect tracker.report(2000) == without(plain.report(2000), first)
  expect tracker.report(0).is_rate_lowered

  for night in 31..=35 {
    for key in 0..2000 {
      plain.observe(key, night)
      tracker.observe(key, night)
    }

    expect without(tracker.report(2000), first) == without(plain.report(2000), first)
  }
}

test "forgetting changes nothing before the first period, or once the key has expired" {
  var tracker = Tracker<Text>.new(hash_text, month)
  expect not tracker.forget("backup failed") and tracker.report(10).periods is none
  tracker.observe("backup failed", 1)
  tracker.advance(31)
  saved = tracker.save()
  expect not tracker.forget("backup failed") and tracker.save() == saved
}

test "a key can be forgotten in the first and last periods of all" {
  var tracker = Tracker<Text>.new(hash_text, Settings { window: Int.max_value() })
  for period in [Int.min_value(), Int.min_value() + 1, Int.max_value()] {
    tracker.observe("backup failed", period)
    expect tracker.report(10).findings == [exact("backup failed", 1, period, period, 0)]
    expect tracker.forget("backup failed") and tracker.report(10).findings.is_empty()
  }
}

test "a restored tracker counts a forgotten key afresh" {
  expect_a_fresh_count(restored_texts(mended().save(), month))
}

test "a forgotten key stays forgotten, whatever the settings" {
  (window, capacity) = each((7, 100_000), (60, 100_000), (30, 10))
  var tracker = restored_texts(mended().save(), Settings { window, capacity })
  plain = restored_texts(three_weeks().save(), Settings { window, capacity }).report(10)
  expect plain.findings[0].key == "backup failed"
  expect tracker.report(10) == Report { ..plain, findings: plain.findings[1..] }
  expect not tracker.forget("backup failed")
}

test "a save is in format 2 until its forgotten keys have been dropped" {
  var tracker = mended()
  tracker.advance(50)
  expect tracker.save()[6] == 2
  expect restored_texts(tracker.save(), Settings { ..month, capacity: 10 }).save()[6] == 1
}
