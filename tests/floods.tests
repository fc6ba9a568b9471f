// Floods a tracker of the default capacity, and looks for the faults that were there all along.
import quiet { Periods, Report, Settings, Tracker }
import ./draws { draw }
import /test/helpers/hashes { own_number }
import ./helpers { rate_in }

const faults = 1000

// The faults are the keys below 1,000, and every other key comes only once.
fn for_each_key(night: Int, one_offs: Int, visit: fn(Int)) {
  for fault in 0..faults { visit(fault) }
  for n in 0..one_offs { visit(night * 10_000_000 + n) }
}

fn log_night(edit tracker: Tracker<Int>, night: Int, one_offs: Int) {
  for_each_key(night, one_offs, key => {
    tracker.observe(key, night) catch e { panic("{e}") }
  })
}

fn month(flood_night: Int, usual_one_offs: Int) -> Tracker<Int> {
  var tracker = Tracker<Int>.new(own_number, Settings { window: 30 })
  for night in 1..=30 {
    log_night(
      edit tracker,
      night,
      usual_one_offs + if night == flood_night { 5_000_000 } else { 0 },
    )
  }

  tracker
}

fn has_every_fault_in_full(report: Report<Int>) -> Bool {
  report.findings.size == faults and report.findings.all(finding => {
    finding.key < faults and finding.guaranteed == 30 and finding.estimated_missed == 0.0
  })
}

fn partly_sampled(report: Report<Int>) -> List<Periods> {
  report.stretches.filter(stretch => stretch.rate < 1.0).map(stretch => stretch.periods)
}

test "a flood on the last night leaves the month's faults alone" {
  set_time_limit(120s)
  report = month(30, 0).report(faults)
  expect has_every_fault_in_full(report) and report.is_rate_lowered
  expect partly_sampled(report) == [Periods { first: 30, last: 30 }]
  expect report.chance_of_detection(1) < 0.02 and report.chance_of_detection(2) == 1.0
}

test "a flood lowers only its own night's rate, and is forgotten with that night" {
  set_time_limit(120s)
  var tracker = month(25, 0)
  expect has_every_fault_in_full(tracker.report(faults))
  expect partly_sampled(tracker.report(0)) == [Periods { first: 25, last: 25 }]
  for night in 31..=55 { log_night(edit tracker, night, 0) }
  expect has_every_fault_in_full(tracker.report(faults)) and not tracker.report(0).is_rate_lowered
}

// How many of the night's keys come under the rate that's reported for it.
fn samples_in(report: Report<Int>, night: Int, one_offs: Int) -> Int {
  rate = rate_in(report, night)
  var count = 0
  for_each_key(night, one_offs, key => {
    if draw(own_number(key), night) < rate { count += 1 }
  })

  count
}

test "busy nights keep their shares through a flood" {
  set_time_limit(120s)
  tracker = month(30, 20_000)
  report = tracker.report(100_000)
  expect report.findings.count(finding => finding.key < faults) >= 850
  samples =
    List.filled_by(30, at => samples_in(report, at + 1, if at < 29 { 20_000 } else { 5_020_000 }))
  expect samples.all(count => count >= 1666) and samples.sum() == tracker.sample_count
}

test "an evenly busy stream is still found where the share is 0" {
  set_time_limit(120s)
  var tracker = Tracker<Int>.new(own_number, Settings { window: 1_000_000 })
  for key in 0..1_000_000 { tracker.observe(key, key / 10) }
  expect tracker.sample_count >= 75_000 and tracker.report(0).chance_of_detection(1) >= 0.07
}
