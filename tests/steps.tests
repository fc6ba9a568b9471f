// Gives the tracker periods that are far ahead, as a corrupt date would.
import quiet { Late, Periods, Settings, TooFarAhead, Tracker }
import /test/helpers/hashes { hash_text, own_number }
import ./helpers { counts }

fn with_longest_step(longest_step: Int) -> Tracker<Text> {
  Tracker<Text>.new(hash_text, Settings { window: 30, longest_step })
}

test "one corrupt date doesn't destroy a month" {
  var tracker = with_longest_step(7)
  for night in 1..=30 { tracker.observe("A", night) }
  expect tracker.observe("B", 30_000) fails TooFarAhead { period: 30_000, current: 30 }
  tracker.observe("A", 31)
  report = tracker.report(10)
  expect report.periods == Periods { first: 2, last: 31 }
  expect counts(tracker) == [("A", 30)]

  expect tracker.observe("B", 39) fails TooFarAhead { period: 39, current: 31 }
  tracker.observe("B", 38)
  expect tracker.observe("B", 37) fails Late { period: 37, current: 38 }
  tracker.advance(30_000)
  expect tracker.report(10).findings.is_empty()
}

test "a corrupt date within the longest step costs the nights that it skipped" {
  var tracker = Tracker<Int>.new(own_number, Settings { window: 30, longest_step: 7 })
  for night in 1..=30 { tracker.observe(1, night) }
  tracker.observe(2, 37)
  for night in 31..=36 {
    expect (tracker.observe(1, night) fails Late(late))
      and late == Late { period: night, current: 37 }
  }

  tracker.observe(1, 37)
  finding = tracker.report(1).findings[0]
  expect (finding.key, finding.guaranteed) == (1, 24)
  expect finding.followed_since == 8 and finding.longest_absence == 6
}

test "with a longest step of 0, only advancing starts a period" {
  var tracker = with_longest_step(0)
  tracker.observe("A", 500)
  expect tracker.observe("A", 501) fails TooFarAhead { period: 501, current: 500 }
  tracker.advance(501)
  tracker.observe("A", 501)
  expect tracker.report(1).findings[0].guaranteed == 2
}

test "a step can be longer than the largest Int" {
  var tracker = with_longest_step(Int.max_value())
  tracker.observe("A", Int.min_value())
  expect tracker.observe("A", 0) fails TooFarAhead { period: 0, current: Int.min_value() }
  tracker.observe("A", -1)

  var unlimited = Tracker<Text>.new(hash_text, Settings { window: 30 })
  for period in [Int.min_value(), Int.max_value()] { unlimited.observe("A", period) }
  expect unlimited.report(1).findings[0].last_seen == Int.max_value()
}

test "the refusal's message gives both periods" {
  expect "{TooFarAhead { period: 39, current: 31 }}"
    == "period 39 is more than longest_step after the current one, which is 31"
}
