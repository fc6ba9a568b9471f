import xxh

fn hash_text(key: Str) -> u64 { xxh.xxh64(key) }

fn counts(tracker: Tracker<Text>) -> List<(Text, Int)> {
  tracker.report(100).findings.map(finding => (finding.key, finding.guaranteed))
}

test "a nightly fault ranks above one that was briefly very busy" {
  var tracker = Tracker<Text>.new(hash_text, Settings { window: 30 })
  for _ in 0..1000 { tracker.observe("storm", 1) }
  for night in 1..=5 { tracker.observe("backup", night) }
  expect counts(tracker) == [("backup", 5), ("storm", 1)]
  expect tracker.report(1).findings.map(finding => finding.key) == ["backup"]
  expect tracker.report(0).findings.is_empty()
}

test "a new tracker has no window and no findings" {
  summary = Tracker<Text>.new(hash_text, Settings { window: 30 }).report(10)
  expect summary.periods is none and summary.findings.is_empty()
}

test "evidence expires one period at a time, even if no keys arrive" {
  var tracker = Tracker<Text>.new(hash_text, Settings { window: 3 })
  for night in 10..=11 { tracker.observe("backup", night) }
  expect tracker.report(1).periods == Periods { first: 10, last: 11 }
  tracker.advance(12)
  expect counts(tracker) == [("backup", 2)]
  tracker.advance(13)
  expect tracker.report(1).periods == Periods { first: 11, last: 13 }
  expect counts(tracker) == [("backup", 1)]
  tracker.advance(14)
  expect counts(tracker).is_empty()
}

test "a period that's over is refused, and nothing changes" {
  var tracker = Tracker<Text>.new(hash_text, Settings { window: 30 })
  tracker.observe("backup", 5)
  before = tracker.report(10)
  expect tracker.observe("backup", 4) fails Late { period: 4, current: 5 }
  expect tracker.advance(4) fails Late { period: 4, current: 5 }
  expect tracker.report(10) == before
  expect "{Late { period: 4, current: 5 }}" == "period 4 is over, and the current one is 5"
}

test "any Int can be a period" {
  var tracker = Tracker<Text>.new(hash_text, Settings { window: Int.max_value() })
  for period in [Int.min_value(), -2] { tracker.observe("backup", period) }
  expect counts(tracker) == [("backup", 2)]
  tracker.observe("backup", Int.max_value())
  expect counts(tracker) == [("backup", 1)]
}

fn longest_absence(tracker: Tracker<Text>) -> Int { tracker.report(1).findings[0].longest_absence }

test "an absence expires with the sighting before it" {
  var tracker = Tracker<Text>.new(hash_text, Settings { window: 10 })
  for night in [1, 6, 7, 9, 10] { tracker.observe("backup", night) }
  expect longest_absence(tracker) == 4
  tracker.advance(11)
  expect longest_absence(tracker) == 1
}

test "an absence that's still going on counts the periods that are over" {
  var tracker = Tracker<Text>.new(hash_text, Settings { window: 10 })
  tracker.observe("backup", 1)
  tracker.advance(2)
  expect longest_absence(tracker) == 0
  tracker.advance(5)
  expect longest_absence(tracker) == 3
}

test "of two keys with the same count, the steadier is first" {
  var tracker = Tracker<Text>.new(hash_text, Settings { window: 30 })
  for night in 0..12 {
    if night < 4 { tracker.observe("bad release", night) }
    if night % 3 == 2 { tracker.observe("backup", night) }
  }

  expect counts(tracker) == [("backup", 4), ("bad release", 4)]
}

test "a key can return after more periods than an Int can count" {
  var tracker = Tracker<Text>.new(hash_text, Settings { window: 10 })
  for period in [Int.min_value(), Int.max_value()] { tracker.observe("backup", period) }
  expect counts(tracker) == [("backup", 1)] and longest_absence(tracker) == 0
}
