// Restores a tracker with more room, or with less.
import quiet { Periods, Settings, Tracker }
import /test/helpers/hashes { own_number }
import ./helpers { log_keys, rate_in, restored_numbers }

test "raising the capacity keeps the month, and the rate recovers as it expires" {
  var small = Tracker<Int>.new(own_number, Settings { window: 30, capacity: 1000 })
  for night in 1..=30 { log_keys(edit small, night, 0, 2000) }
  var tracker = restored_numbers(small.save(), Settings { window: 30, capacity: 100_000 })
  expect tracker.report(2000) == small.report(2000) and tracker.sample_count == small.sample_count

  saved = tracker.save()
  log_keys(edit tracker, 30, 0, 2000)
  expect tracker.save() == saved

  for night in 31..=59 { log_keys(edit tracker, night, 0, 2000) }
  expect tracker.report(0).is_rate_lowered
  log_keys(edit tracker, 60, 0, 2000)
  report = tracker.report(3000)
  expect not report.is_rate_lowered
  expect report.findings.size == 2000 and report.findings.all(finding => finding.guaranteed == 30)
}

test "a smaller capacity changes nothing if the samples fit, and else the busy night pays" {
  var large = Tracker<Int>.new(own_number, Settings { window: 30 })
  for night in 1..=30 { log_keys(edit large, night, 0, 10) }
  log_keys(edit large, 30, 1000, 50_000)
  saved = large.save()
  fitting = restored_numbers(saved, Settings { window: 30, capacity: 50_300 })
  expect fitting.report(60_000) == large.report(60_000)
  expect restored_numbers(saved, Settings { window: 30, capacity: 50_299 }).sample_count == 37_725

  small = restored_numbers(saved, Settings { window: 30, capacity: 1000 })
  report = small.report(10)
  expect small.sample_count == 750 and report.is_rate_lowered
  expect report.stretches.filter(stretch => stretch.rate < 1.0).map(stretch => stretch.periods)
    == [Periods { first: 30, last: 30 }]
  expect report.findings.count(finding => finding.key < 10 and finding.guaranteed == 30) == 10
}

test "making room spares a current period that has no samples yet" {
  window = each(2, 1000)  // The shares are 25 and 0.
  var large = Tracker<Int>.new(own_number, Settings { window })
  log_keys(edit large, 1, 0, 1000)
  large.advance(2)
  var small = restored_numbers(large.save(), Settings { window, capacity: 100 })
  log_keys(edit small, 2, 0, 20)
  expect small.sample_count == 95
  expect rate_in(small.report(0), 1) < 0.1 and rate_in(small.report(0), 2) == 1.0
}

test "a period below its new share is left alone until it outgrows it" {
  window = each(2, 1000)  // The shares are 25 and 0, and then 250.
  var small = Tracker<Int>.new(own_number, Settings { window, capacity: 100 })
  log_keys(edit small, 1, 0, 1000)
  rate = rate_in(small.report(0), 1)

  var calm = restored_numbers(small.save(), Settings { window: 2, capacity: 1000 })
  log_keys(edit calm, 2, 1_000_000, 100_000)
  expect rate_in(calm.report(0), 1) == rate and rate_in(calm.report(0), 2) < 0.01
  expect calm.report(1000).findings.count(finding => finding.key < 1000) == small.sample_count

  var busy = restored_numbers(small.save(), Settings { window: 2, capacity: 1000 })
  log_keys(edit busy, 1, 1000, 4000)
  log_keys(edit busy, 2, 1_000_000, 100_000)
  expect rate_in(busy.report(0), 1) < rate
  expect busy.report(1000).findings.count(finding => finding.key < 5000) == 250
}

test "the largest settings cost nothing until they're used" {
  var tracker = Tracker<Int>.new(own_number, Settings { window: 1 << 60, capacity: 10 })
  for night in [1, 1 << 59] { log_keys(edit tracker, night, 0, 100) }
  largest = Settings { window: each(1 << 60, Int.max_value()), capacity: Int.max_value() }
  huge = restored_numbers(tracker.save(), largest)
  expect huge.report(10) == tracker.report(10) and huge.save().size < 1000
}
