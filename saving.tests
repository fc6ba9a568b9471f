// Gives a tracker bytes whose checksum is right, but which no tracker wrote. They may be accepted,
// but nothing may panic or take long, then or later.
import codec
import crc
import ./cuts { Cut }
import ./sieve { PerPeriod }
import /test/helpers/hashes { own_number }
import ./tests/helpers { restored_numbers }

// This has been through shares of 0 and 1 at a rate below 1, so every part of its save is in use.
fn veteran() -> Tracker<Int> {
  var tracker = Tracker<Int>.new(own_number, Settings { window: 6, capacity: 6, rate: 0.5 })
  for night in [1, 2, 4, 5] {
    if night == 5 {
      tracker = restored_numbers(tracker.save(), Settings { window: 4, capacity: 8, rate: 0.5 })
    }

    for key in 0..40 / night { tracker.observe(key, night) }
  }

  tracker
}

// One of its keys is forgotten, and another has come back since it was.
fn forgetful() -> Tracker<Int> {
  var tracker = veteran()
  findings = tracker.report(2).findings
  for finding in findings { expect tracker.forget(finding.key) }
  tracker.observe(findings[0].key, 6)
  expect tracker.report(10).findings.any(finding => finding.followed_since == 6)
  tracker
}

// Fills the tracker in its current period and the next, and in the last of all.
fn carry_on(saved: [u8], settings: Settings) {
  var tracker = restored_numbers(saved, settings) catch _ { return }
  expect tracker.sample_count <= settings.capacity
  now = tracker.report(0).periods?.last else 0
  for period in [now, now.saturating_add(1), Int.max_value()] {
    expect 0.0 <= tracker.report(10).chance_of_detection(3) <= 1.0
    for key in 0..30 { tracker.observe(key, period) }
    for key in 0..30 by 3 { tracker.forget(key) }
    expect tracker.sample_count <= settings.capacity
  }
}

test "a save with any one byte forged does no harm" {
  set_time_limit(120s)
  (window, capacity) = each((4, 8), (2, 2), (Int.max_value(), 5))
  saved = each(veteran(), forgetful()).save()
  for at in 0..saved.size - 8 {
    for byte in [0, 1, 23, 31, 32, 63, 127, 255, saved[at] ^ 1, saved[at] ^ 0x20] {
      var forged = copy saved[..saved.size - 8]
      forged[at] = byte
      forged.put_le64(crc.crc64(0, forged))
      carry_on(forged, Settings { window, capacity, rate: 0.5 })
    }
  }
}

test "a save with an extreme number in it does no harm" {
  n = each(Int.min_value(), -1, 0, 5, 6, 1 << 62, Int.max_value())
  var save = saves.decode(veteran().save()).save
  match each(0..11) {
    0 => save.window = max(n, 1)
    1 => save.capacity = max(n, 1)
    2 => save.periods = Periods { first: n, last: n }
    3 => save.own.first = n
    4 => save.cuts[0].period = n
    5 => save.sampled.push(Periods { first: n, last: n })
    6 => save.carried[0].until = n
    7 => save.trails[0].last_seen = n
    8 => save.trails[0].counted = n
    9 => save.trails[0].samples[0].period = n
    else => save.trails[0].samples[0].longest_absence = u64.wrap(n)
  }

  (window, capacity) = each((4, 8), (2, 2), (Int.max_value(), 5))
  carry_on(saves.encode(Contents { save }), Settings { window, capacity, rate: 0.5 })
}

test "a save whose parts don't fit together is damaged" {
  var save = saves.decode(veteran().save()).save
  match each(0..14) {
    0 => save.periods = none
    1 => save.window = 3
    2 => save.own = PerPeriod { first: 2, thresholds: [1, 1, 1, 1, 1] }
    3 => save.own = PerPeriod { first: 3, thresholds: [1] }
    4 => save.cuts.push(Cut { period: 6, threshold: 1 << 53 })
    5 => save.cuts.push(save.cuts[0])
    6 => save.sampled.reverse()
    7 => save.sampled.push(Periods { first: 7, last: 7 })
    8 => save.trails[1].key = save.trails[0].key
    9 => save.trails[0].last_seen = 6
    10 => save.trails[0].counted = Int.max_value()
    11 => save.trails[0].samples.push(save.trails[0].samples[0])
    12 => save.capacity = 2
    else => save.trails[0].samples.clear()
  }

  expect restored_numbers(saves.encode(Contents { save }), Settings {
    window: 4,
    rate: 0.5,
  }) fails :damaged
}

test "a save whose forgotten keys don't fit its trails is damaged" {
  var contents = saves.decode(forgetful().save())
  match each(0..3) {
    0 => contents.forgotten_until.push(none)
    1 => contents.forgotten_until.truncate(1)
    else => contents.forgotten_until[0] = contents.save.trails[0].last_seen + 1
  }

  expect restored_numbers(saves.encode(contents), Settings { window: 4, rate: 0.5 }) fails :damaged
}

// The version that wrote the saves below kept smaller margins.
fn without_margins(saved: [u8]) -> List<u8> {
  var contents = saves.decode(saved)
  contents.save.carried.clear()
  saves.encode(contents)
}

// Every later version has to read these bytes, so they must never be written afresh.
const format_1 = """
  /3F1aWV0AYmqCo4OrxbkMt+TuZWRpSXW5O6CwJDrsgFAgsCQ+LsCBQTiAAAAAAAA4D+iAsCQ+LsBAgQFoQLBus3eHi9N/wy0
  FQIECKEC+pvZrwSCQia8SuKfsw0Req7sP+JALAxwvSDKP6gFyVx5oJqvDLgUuQRBBqEENmcba+13zd4AAR46KVBxWu8BAQUG
  AkELoQQ2Zxtr7XfN3gAAHoRN7yndQAEBAgsCQROhBDZnG2vtd83eAAAeLk3/DLQVAgECEwFCGCWhBDZnG2vtd83eAAAe51JZ
  nM2uAQEBGCUBQRChBDZnG2vtd83eAAAdc3a70JdgAgIQAUEAoQQ2Zxtr7XfN3gAAHg41Si0xZwMFBQABQQGhBDZnG2vtd83e
  AAAeLfg85UV3BgUFAQFBBKEENmcba+13zd4AAB47HSrMB7wCBQUE67YZoBiPAJg=
  """

test "a save in format 1 is still read" {
  saved = codec.from_base64(format_1.replace("\n", "")) else panic("it's base64")
  tracker = restored_numbers(saved, Settings { window: 4, capacity: 8, rate: 0.5 })
  expect tracker.report(10) == veteran().report(10) and tracker.save() == saved
  expect without_margins(saved) == without_margins(veteran().save())
}

// The same goes for these.
const format_2 = """
  /3F1aWV0AoK3sp/IiaoKjg6vFuQy35O5lZGlJdbk7oLAkOuyAUCCwJD4uwMGBOIAAAAAAADgP6ICwJD4uwECBAahAsG6zd4e
  L03/DLQVAgQIoQL6m9mvBIJCJrxK4p+zDRF6ruw/4kAsDHC9IMo/owXJXHmgmq8MuBS5AkEAogQ2Zxtr7XfN3gAAHg41Si0x
  ZwMFAQAe1I+O4XN5CgYGAAFBAaEENmcba+13zd4AAB4t+DzlRXcGBQUBAUEEoQQ2Zxtr7XfN3gAAHjsdKswHvAIFBQRjBQXg
  tvolSuTgvbA=
  """

test "a save in format 2 is still read" {
  saved = codec.from_base64(format_2.replace("\n", "")) else panic("it's base64")
  tracker = restored_numbers(saved, Settings { window: 4, capacity: 8, rate: 0.5 })
  expect tracker.report(10) == forgetful().report(10) and tracker.save() == saved
  expect without_margins(saved) == without_margins(forgetful().save())
}

test "an earlier version's save gets the margin for a flood that has expired" {
  // The shares are 1 and 0.
  settings = Settings { window: each(50, 100), capacity: 100, rate: 0.5 }
  var tracker = Tracker<Int>.new(own_number, settings)
  for key in 0..2000 { tracker.observe(key, 1) }
  tracker.advance(settings.window + 1)
  report = restored_numbers(without_margins(tracker.save()), settings).report(0)
  expect report == tracker.report(0) and report.chance_of_detection(1) < 0.25
}
