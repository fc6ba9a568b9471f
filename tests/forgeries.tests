// Gives a tracker bytes whose checksum is right, but which no tracker wrote. They may be accepted,
// but nothing may panic or take long, then or later.
import crc
import ../cuts { Cut }
import ../quiet { Periods, Settings }
import ../saves { Contents }
import ../sieve { PerPeriod }
import ./helpers { restored_numbers }
import ./trackers { forgetful, veteran }

// Fills the tracker in its current period and the next, and in the last of all.
fn carry_on(saved: [u8], settings: Settings) {
  var tracker = restored_numbers(saved, settings) catch _ { return }
  expect tracker.sample_count <= settings.capacity
  now = tracker.report(0).periods?.last else 0
  for period in [now, now.saturating_add(1), Int.max_value()] {
    expect 0.0 <= tracker.report(10).chance_of_detection(3) <= 1.0
    for key in 0..30 { tracker.observe(key, period) }
    for key in 0..30 by 3 { tracker.forget(key) }
    expect tracker.sample_count <= settings.capacity
  }
}

test "a save with any one byte forged does no harm" {
  set_time_limit(120s)
  (window, capacity) = each((4, 8), (2, 2), (Int.max_value(), 5))
  saved = each(veteran(), forgetful()).save()
  for at in 0..saved.size - 8 {
    for byte in [0, 1, 23, 31, 32, 63, 127, 255, saved[at] ^ 1, saved[at] ^ 0x20] {
      var forged = copy saved[..saved.size - 8]
      forged[at] = byte
      forged.put_le64(crc.crc64(0, forged))
      carry_on(forged, Settings { window, capacity, rate: 0.5 })
    }
  }
}

test "a save with an extreme number in it does no harm" {
  n = each(Int.min_value(), -1, 0, 5, 6, 1 << 62, Int.max_value())
  var save = saves.decode(veteran().save()).save
  match each(0..11) {
    0 => save.window = max(n, 1)
    1 => save.capacity = max(n, 1)
    2 => save.periods = Periods { first: n, last: n }
    3 => save.own.first = n
    4 => save.cuts[0].period = n
    5 => save.sampled.push(Periods { first: n, last: n })
    6 => save.carried[0].until = n
    7 => save.trails[0].last_seen = n
    8 => save.trails[0].counted = n
    9 => save.trails[0].samples[0].period = n
    else => save.trails[0].samples[0].longest_absence = u64.wrap(n)
  }

  (window, capacity) = each((4, 8), (2, 2), (Int.max_value(), 5))
  carry_on(saves.encode(Contents { save }), Settings { window, capacity, rate: 0.5 })
}

fn expect_damage(contents: Contents) {
  expect restored_numbers(saves.encode(contents), Settings { window: 4, rate: 0.5 }) fails :damaged
}

test "a save whose parts don't fit together is damaged" {
  var save = saves.decode(veteran().save()).save
  match each(0..14) {
    0 => save.periods = none
    1 => save.window = 3
    2 => save.own = PerPeriod { first: 2, thresholds: [1, 1, 1, 1, 1] }
    3 => save.own = PerPeriod { first: 3, thresholds: [1] }
    4 => save.cuts.push(Cut { period: 6, threshold: 1 << 53 })
    5 => save.cuts.push(save.cuts[0])
    6 => save.sampled.reverse()
    7 => save.sampled.push(Periods { first: 7, last: 7 })
    8 => save.trails[1].key = save.trails[0].key
    9 => save.trails[0].last_seen = 6
    10 => save.trails[0].counted = Int.max_value()
    11 => save.trails[0].samples.push(save.trails[0].samples[0])
    12 => save.capacity = 2
    else => save.trails[0].samples.clear()
  }

  expect_damage(Contents { save })
}

test "a save whose forgotten keys don't fit its trails is damaged" {
  var contents = saves.decode(forgetful().save())
  match each(0..3) {
    0 => contents.forgotten_until.push(none)
    1 => contents.forgotten_until.truncate(1)
    else => contents.forgotten_until[0] = contents.save.trails[0].last_seen + 1
  }

  expect_damage(contents)
}
