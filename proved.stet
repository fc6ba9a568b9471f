// This file is only here for the proofs. A generic function is only proved for the types that the
// package gives it, so this makes every public call with both kinds of key that README.md names.
import xxh
import ./quiet { Report, Settings, Tracker }

fn hash_number(key: Int) -> u64 { u64.wrap(key) }

fn hash_text(key: Str) -> u64 { xxh.xxh64(key) }

fn for_numbers(settings: Settings) -> Tracker<Int> { Tracker<Int>.new(hash_number, settings) }

fn for_texts(settings: Settings) -> Tracker<Text> { Tracker<Text>.new(hash_text, settings) }

pub fn track_number(settings: Settings, key: Int, seen_in: Int, now: Int) -> Report<Int> {
  track(for_numbers(settings), key, seen_in, now)
}

pub fn track_text(settings: Settings, key: Text, seen_in: Int, now: Int) -> Report<Text> {
  track(for_texts(settings), key, seen_in, now)
}

fn track<K: Key + Copy + Owned>(
  take tracker: Tracker<K>,
  key: K,
  seen_in: Int,
  now: Int,
) -> Report<K> {
  // Whatever `forget` answers, the key isn't in the report.
  claim if (old tracker).is_faithful() and succeeds {
    every finding in result.findings { finding.key != key }
  }

  tracker.observe(key, seen_in)
  tracker.advance(now)
  tracker.forget(key)
  tracker.report(10)
}

// Saving and restoring with the same hash and settings succeeds, and gives the same tracker.
pub fn restart_numbers(tracker: Tracker<Int>, settings: Settings) -> Tracker<Int> {
  claim if tracker.is_set_up_like(for_numbers(settings)) and tracker.can_be_restored() {
    succeeds and result.is_copy_of(tracker)
  }

  Tracker<Int>.restore(tracker.save(), hash_number, settings)
}

pub fn restart_texts(tracker: Tracker<Text>, settings: Settings) -> Tracker<Text> {
  claim if tracker.is_set_up_like(for_texts(settings)) and tracker.can_be_restored() {
    succeeds and result.is_copy_of(tracker)
  }

  Tracker<Text>.restore(tracker.save(), hash_text, settings)
}
