// Trackers that several files of tests start from. old_saves.tests has the bytes that earlier
// versions made of them, so what they're given must never change.
import quiet { Settings, Tracker }
import /test/helpers/hashes { hash_text, own_number }
import ./helpers { month, restored_numbers }

// A nightly fault, and a weekly one.
pub fn three_weeks() -> Tracker<Text> {
  var tracker = Tracker<Text>.new(hash_text, month)
  for night in 1..=21 {
    if night <= 20 { tracker.observe("backup failed", night) }
    if night % 7 == 0 { tracker.observe("disk full", night) }
  }

  tracker
}

pub fn mended() -> Tracker<Text> {
  var tracker = three_weeks()
  expect tracker.forget("backup failed")
  tracker
}

// This has been through shares of 0 and 1 at a rate below 1, so every part of its save is in use.
pub fn veteran() -> Tracker<Int> {
  var tracker = Tracker<Int>.new(own_number, Settings { window: 6, capacity: 6, rate: 0.5 })
  for night in [1, 2, 4, 5] {
    if night == 5 {
      tracker = restored_numbers(tracker.save(), Settings { window: 4, capacity: 8, rate: 0.5 })
    }

    for key in 0..40 / night { tracker.observe(key, night) }
  }

  tracker
}

// One of its keys is forgotten, and another has come back since it was.
pub fn forgetful() -> Tracker<Int> {
  var tracker = veteran()
  findings = tracker.report(2).findings
  for finding in findings { expect tracker.forget(finding.key) }
  tracker.observe(findings[0].key, 6)
  expect tracker.report(10).findings.any(finding => finding.followed_since == 6)
  tracker
}
