// This file is only here for the proofs. A generic function is only proved for the types that the
// package gives it, so this makes every public call with both kinds of key that the README names.
import xxh
import ./quiet { Report, Settings, Tracker }

fn hash_number(key: Int) -> u64 { u64.wrap(key) }

fn hash_text(key: Str) -> u64 { xxh.xxh64(key) }

pub fn track_number(settings: Settings, key: Int, seen_in: Int, now: Int) -> Report<Int> {
  track(Tracker<Int>.new(hash_number, settings), key, seen_in, now)
}

pub fn track_text(settings: Settings, key: Text, seen_in: Int, now: Int) -> Report<Text> {
  track(Tracker<Text>.new(hash_text, settings), key, seen_in, now)
}

fn track<K: Key + Copy + Owned>(
  take tracker: Tracker<K>,
  key: K,
  seen_in: Int,
  now: Int,
) -> Report<K> {
  tracker.observe(key, seen_in)
  tracker.advance(now)
  tracker.report(10)
}

pub fn restore_numbers(saved: [u8], settings: Settings) -> List<u8> {
  Tracker<Int>.restore(saved, hash_number, settings).save()
}

pub fn restore_texts(saved: [u8], settings: Settings) -> List<u8> {
  Tracker<Text>.restore(saved, hash_text, settings).save()
}

pub fn restart_numbers(tracker: Tracker<Int>) -> Tracker<Int> { tracker.restarted() }

pub fn restart_texts(tracker: Tracker<Text>) -> Tracker<Text> { tracker.restarted() }
