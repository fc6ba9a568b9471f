// Stops a tracker, and carries on from its bytes.
import quiet { Late, Periods, Rates, Settings, TooFarAhead, Tracker }
import /test/helpers/hashes { hash_text, own_number }
import ./helpers { counts, month, restored_numbers, restored_texts }

// A job that keeps nothing but the bytes from one of its 40 nights to the next.
fn last_save() -> List<u8> {
  var saved = Tracker<Text>.new(hash_text, month).save()
  for night in 1..=40 {
    var tracker = restored_texts(saved, month)
    tracker.observe("backup failed", night)
    if night % 7 == 0 { tracker.observe("disk full", night) }
    if night is 38..=39 {
      for _ in 0..10_000 { tracker.observe("connection refused", night) }
    }

    saved = tracker.save()
  }

  saved
}

test "a nightly job keeps its month in the bytes" {
  tracker = restored_texts(last_save(), month)
  report = tracker.report(10)
  expect report.periods == Periods { first: 11, last: 40 } and tracker.sample_count == 47
  expect counts(tracker) == [("backup failed", 30), ("disk full", 4), ("connection refused", 2)]
  expect report.findings[1].followed_since == 14 and report.findings[1].longest_absence == 6
}

test "a restored tracker knows a repeat, and a period that's over" {
  saved = last_save()
  var tracker = restored_texts(saved, month)
  tracker.observe("backup failed", 40)
  expect tracker.save() == saved
  expect tracker.observe("backup failed", 39) fails Late { period: 39, current: 40 }
}

test "stopping in the middle of busy periods changes no report" {
  set_time_limit(120s)
  (window, rate, step) = each((30, 1.0, 1), (30, 0.5, 1), (1_000_000, 1.0, 2))
  settings = Settings { window, capacity: 1000, rate }
  var steady = Tracker<Int>.new(own_number, settings), stopped = copy steady, sightings = 0
  for night in step..=60 by step {
    for n in 0..2050 {
      if sightings % 777 == 0 { stopped = restored_numbers(stopped.save(), settings) }

      key = if n < 50 { n } else { 10_000 * night + n }
      steady.observe(key, night)
      stopped.observe(key, night)
      sightings += 1
    }

    expect stopped.report(1000) == steady.report(1000)
    expect stopped.sample_count == steady.sample_count and stopped.save() == steady.save()
  }
}

test "a save that's cut short, added to or altered is refused" {
  saved = last_save()
  for size in 0..saved.size { expect restored_texts(saved[..size], month) fails :damaged }

  expect restored_texts(concat([saved, [0]]), month) fails :damaged
  for at in 0..saved.size {
    var changed = copy saved
    changed[at] +%= 1
    expect restored_texts(changed, month) fails :damaged
  }

  var later = copy saved
  later[6] = 3
  expect restored_texts(later, month) fails :unknown_format(3)
}

fn other_hash(key: Str, odd_one: Text) -> u64 {
  hash_text(key) ^ if key == odd_one { 1 } else { 0 }
}

test "a hash function that differs for one saved key is refused" {
  key = each("backup failed", "disk full", "connection refused")
  expect Tracker<Text>.restore(last_save(), other_hash(_, key), month) fails :different_hash
  expect Tracker<Text>.restore(last_save(), other_hash(_, "another"), month).sample_count == 47
}

test "any hash function is accepted until a key has been saved" {
  var empty = Tracker<Int>.new(own_number, month)
  empty.advance(5)
  var tracker = restored_numbers(empty.save(), month, seed: 1)
  expect tracker.observe(7, 4) fails Late { period: 4, current: 5 }
  tracker.observe(7, 6)
  expect restored_numbers(tracker.save(), month) fails :different_hash
}

test "a save grows with the gaps between periods, as well as with its samples" {
  set_time_limit(120s)
  var tracker = Tracker<Int>.new(own_number, Settings { window: 1_000_000, capacity: 100 })
  for key in 0..500_000 { tracker.observe(key, 2 * key) }
  expect tracker.sample_count == 98 and tracker.save().size == 3_937_832
}

test "another rate is refused, even if the hash function differs too" {
  halved = Settings { ..month, rate: 0.5 }
  odd_one = each("another", "disk full")
  expect (Tracker<Text>.restore(last_save(), other_hash(_, odd_one), halved) fails e)
    and e == :different_rate(Rates { saved: 1.0, requested: 0.5 })
}

test "a save of another type of key is damaged, whatever its rate" {
  expect restored_numbers(last_save(), Settings { ..month, rate: each(1.0, 0.5) }) fails :damaged
}

test "a save is small, however far apart its periods are" {
  settings = Settings { window: Int.max_value() }
  var tracker = Tracker<Int>.new(own_number, settings)
  for period in [Int.min_value(), Int.max_value()] { tracker.observe(7, period) }
  expect tracker.save().size < 1000
  expect restored_numbers(tracker.save(), settings).report(10) == tracker.report(10)
}

// This has no line for Bytes.
data Place { host: u8, socket: u8 }

fn hash_place(place: Place) -> u64 { u64(place.host) * 256 + place.socket }

fn write_place(place: Place) -> List<u8> { [place.host, place.socket] }

fn read_place(written: [u8]) -> Place? {
  [host, socket] = written else return none
  Place { host, socket }
}

test "a caller can write and read its own keys" (places: List<Place>) {
  var tracker = Tracker<Place>.new(hash_place, month)
  for at, place in places { tracker.observe(place, at / 3) }
  restored =
    Tracker<Place>.restore_with(tracker.save_with(write_place), hash_place, month, read_place)
  expect restored.report(100) == tracker.report(100)
}

test "keys that read back as one are damage, and aren't merged" {
  var tracker = Tracker<Place>.new(hash_place, month)
  for socket in [1, 2] { tracker.observe(Place { host: 1, socket: u8(socket) }, 1) }
  saved = tracker.save_with(place => [place.host, 1])
  expect Tracker<Place>.restore_with(saved, hash_place, month, read_place) fails :damaged
}

test "the new longest step, or none, applies from the next sighting" {
  var tracker = restored_texts(last_save(), Settings { ..month, longest_step: 7 })
  expect tracker.observe("backup failed", 48) fails TooFarAhead { period: 48, current: 40 }
  tracker.observe("backup failed", 47)
  tracker = restored_texts(tracker.save(), month)
  tracker.observe("backup failed", 1000)
}

test "a shorter window expires its oldest periods, and they never come back" {
  week = restored_texts(last_save(), Settings { window: 7 })
  report = week.report(10)
  expect report.periods == Periods { first: 34, last: 40 }
  expect counts(week) == [("backup failed", 7), ("connection refused", 2), ("disk full", 1)]
  expect restored_texts(week.save(), month).report(10) == report
}

test "a longer window starts where the saved one did, and grows" {
  var tracker = restored_texts(last_save(), Settings { window: 60 })
  expect tracker.report(10) == restored_texts(last_save(), month).report(10)
  tracker.observe("backup failed", 41)
  expect counts(tracker, 1) == [("backup failed", 31)]
  for night in 42..=75 { tracker.observe("backup failed", night) }
  expect tracker.report(1).periods == Periods { first: 16, last: 75 }
  expect counts(tracker, 1) == [("backup failed", 60)]
}
