import /test/helpers/hashes { hash_text }
import ./tests/helpers { counts }

test "a nightly fault ranks above one that was briefly very busy" {
  var tracker = Tracker<Text>.new(hash_text, Settings { window: 30 })
  for _ in 0..1000 { tracker.observe("storm", 1) }
  for night in 1..=5 { tracker.observe("backup", night) }
  expect counts(tracker) == [("backup", 5), ("storm", 1)]
  expect tracker.report(1).findings.map(finding => finding.key) == ["backup"]
  expect tracker.report(0).findings.is_empty()
}

test "a new tracker has no window and no findings" {
  summary = Tracker<Text>.new(hash_text, Settings { window: 30 }).report(10)
  expect summary.periods is none and summary.findings.is_empty()
}

test "evidence expires one period at a time, even if no keys arrive" {
  var tracker = Tracker<Text>.new(hash_text, Settings { window: 3 })
  for night in 10..=11 { tracker.observe("backup", night) }
  expect tracker.report(1).periods == Periods { first: 10, last: 11 }
  tracker.advance(12)
  expect counts(tracker) == [("backup", 2)]
  tracker.advance(13)
  expect tracker.report(1).periods == Periods { first: 11, last: 13 }
  expect counts(tracker) == [("backup", 1)]
  tracker.advance(14)
  expect counts(tracker).is_empty()
}

test "a period that's over is refused, and nothing changes" {
  var tracker = Tracker<Text>.new(hash_text, Settings { window: 30 })
  tracker.observe("backup", 5)
  before = tracker.report(10)
  expect tracker.observe("backup", 4) fails Late { period: 4, current: 5 }
  expect tracker.advance(4) fails Late { period: 4, current: 5 }
  expect tracker.report(10) == before
  expect "{Late { period: 4, current: 5 }}" == "period 4 is over, and the current one is 5"
}

test "any Int can be a period" {
  var tracker = Tracker<Text>.new(hash_text, Settings { window: Int.max_value() })
  for period in [Int.min_value(), -2] { tracker.observe("backup", period) }
  expect counts(tracker) == [("backup", 2)]
  tracker.observe("backup", Int.max_value())
  expect counts(tracker) == [("backup", 1)]
}

fn longest_absence(tracker: Tracker<Text>) -> Int { tracker.report(1).findings[0].longest_absence }

test "an absence expires with the sighting before it" {
  var tracker = Tracker<Text>.new(hash_text, Settings { window: 10 })
  for night in [1, 6, 7, 9, 10] { tracker.observe("backup", night) }
  expect longest_absence(tracker) == 4
  tracker.advance(11)
  expect longest_absence(tracker) == 1
}

test "an absence that's still going on counts the periods that are over" {
  var tracker = Tracker<Text>.new(hash_text, Settings { window: 10 })
  tracker.observe("backup", 1)
  tracker.advance(2)
  expect longest_absence(tracker) == 0
  tracker.advance(5)
  expect longest_absence(tracker) == 3
}

test "of two keys with the same count, the steadier is first" {
  var tracker = Tracker<Text>.new(hash_text, Settings { window: 30 })
  for night in 0..12 {
    if night < 4 { tracker.observe("bad release", night) }
    if night % 3 == 2 { tracker.observe("backup", night) }
  }

  expect counts(tracker) == [("backup", 4), ("bad release", 4)]
}

fn observe_all(edit tracker: Tracker<Text>, keys: [Text], period: Int) {
  for key in keys { tracker.observe(key, period) }
}

test "keys that tie come in the order in which they were taken in" {
  var tracker = Tracker<Text>.new(hash_text, Settings { window: 30 })
  observe_all(edit tracker, ["b", "c", "a"], 1)
  observe_all(edit tracker, ["a", "b", "c"], 2)
  expect counts(tracker) == [("b", 2), ("c", 2), ("a", 2)]
  expect tracker.report(1).findings.map(finding => finding.key) == ["b"]
}

// Even an unstable sort tends to keep the order of a short list.
test "a long run of ties keeps its order, even after room was made" {
  var tracker = Tracker<Text>.new(hash_text, Settings { window: 30, capacity: 400 })
  keys = List.filled_by(1000, n => "key {n}")
  observe_all(edit tracker, keys, 1)
  listed = tracker.report(1000).findings.map(finding => finding.key)
  expect listed.size >= 300 and listed == keys.filter(key => listed.has(key))
}

test "a key that expired keeps its place among ties until its samples are dropped" {
  (capacity, first, second) = each((100, "old", "new"), (4, "new", "old"))
  var tracker = Tracker<Text>.new(hash_text, Settings { window: 1, capacity })
  observe_all(edit tracker, ["old", "a", "b", "c"], 1)
  observe_all(edit tracker, ["new", "old"], 2)
  expect counts(tracker) == [(first, 1), (second, 1)]
}

test "a key can return after more periods than an Int can count" {
  var tracker = Tracker<Text>.new(hash_text, Settings { window: 10 })
  for period in [Int.min_value(), Int.max_value()] { tracker.observe("backup", period) }
  expect counts(tracker) == [("backup", 1)] and longest_absence(tracker) == 0
}

fn flood(edit tracker: Tracker<Text>, period: Int, keys: Int) {
  for n in 0..keys { tracker.observe("request {n} of {period}", period) }
}

fn held_samples(tracker: Tracker<Text>) -> Int {
  tracker.trails.values().sum(trail => trail.samples.size)
}

test "a flood lowers the rate, which recovers in the next period" {
  var tracker = Tracker<Text>.new(hash_text, Settings { window: 3, capacity: 100 })
  flood(edit tracker, 1, 100)
  expect not tracker.report(0).is_rate_lowered
  flood(edit tracker, 1, 2000)
  expect 75 <= held_samples(tracker) <= 100 and held_samples(tracker) == tracker.sample_count
  tracker.advance(3)
  [flooded, later] = tracker.report(0).stretches else panic("there should be two stretches")
  expect flooded.periods == Periods { first: 1, last: 1 } and 0.03 < flooded.rate < 0.06
  expect later == Stretch { periods: Periods { first: 2, last: 3 }, rate: 1.0 }
  expect tracker.report(0).is_rate_lowered
  tracker.advance(4)
  expect not tracker.report(0).is_rate_lowered
}

test "a fault on every other night is estimated as well, whichever night a flood ends on" {
  flood_night = each(14, 15)
  var tracker = Tracker<Text>.new(hash_text, Settings { window: 30, capacity: 400 })
  for night in 0..30 {
    if night % 2 == 1 { tracker.observe("backup", night) }
    if night <= flood_night { flood(edit tracker, night, 1500) }
  }

  backup = tracker.report(1).findings[0]
  expect backup.key == "backup" and backup.followed_since > flood_night
  expect backup.estimated_total().is_near(15.0, 1.5)
}

test "expired samples make room without lowering the rate" {
  var tracker = Tracker<Text>.new(hash_text, Settings { window: 3, capacity: 100 })
  for period in 0..50 {
    flood(edit tracker, period, 25)
    expect not tracker.report(0).is_rate_lowered and held_samples(tracker) <= 100
  }

  expect counts(tracker).size == 75
}

test "the lowered rates are forgotten once they've left the window" {
  var tracker = Tracker<Text>.new(hash_text, Settings { window: 1, capacity: 100 })
  for period, keys in [3200, 1600, 800, 400, 200] {
    flood(edit tracker, period, keys)
    expect tracker.sampler.own.first == period and tracker.sampler.own.thresholds.size == 1
  }
}

// Each flood is smaller than the last, so no cut undercuts the one before it.
test "with a share of 0, what's known of periods is forgotten once they've left the window" {
  var tracker = Tracker<Text>.new(hash_text, Settings { window: 3, capacity: 5 })
  for at, keys in [3200, 1600, 800, 400, 200] {
    period = 10 * at
    flood(edit tracker, period, keys)
    expect tracker.sampler.cuts.steps.map(cut => cut.period) == [period]
    expect tracker.sampler.cuts.sampled.size <= 3
  }
}

fn same_hash(_key: Str) -> u64 { 7 }

test "the capacity holds even if every key has the same hash" {
  var tracker = Tracker<Text>.new(same_hash, Settings { window: 3, capacity: 10 })
  flood(edit tracker, 1, 100)
  expect held_samples(tracker) <= 10 and tracker.report(0).is_rate_lowered
}

fn two_kinds(key: Str) -> u64 {
  if key.starts_with("request") { 7 } else { hash_text(key) }
}

test "a crowd of keys with one hash takes no other period's share" {
  var tracker = Tracker<Text>.new(two_kinds, Settings { window: 2, capacity: 12 })
  observe_all(edit tracker, ["a", "b", "c"], 1)
  flood(edit tracker, 2, 100)
  expect counts(tracker) == [("a", 1), ("b", 1), ("c", 1)]
}

test "the rate can be lowered in the last period of all" {
  var tracker = Tracker<Text>.new(hash_text, Settings { window: 3, capacity: 10 })
  flood(edit tracker, Int.max_value(), 100)
  expect tracker.report(0).stretches.size == 1
}

test "the longest step is 0 or more" { expect Distance.of(0) == 0 and Distance.of(-1) is none }

test "a window or a capacity is at least 1, and a rate is above 0 and at most 1" {
  expect Positive.of(1) == 1 and Positive.of(each(0, -1)) is none
  expect Rate.of(1.0) == 1.0 and Rate.of(F64.smallest_normal()) is not none
  expect Rate.of(each(0.0, -0.5, 1.0 + F64.epsilon(), 0.0 / 0.0)) is none
}
