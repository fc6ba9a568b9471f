// Passes keys in the forms that a caller has them in.
import quiet { Settings, Tracker }
import xxh
import /test/helpers/hashes { hash_text }
import ./helpers { counts }

test "the lines of a log can be passed as they are" {
  var tracker = Tracker<Text>.new(hash_text, Settings { window: 30 })
  for night, log in ["backup failed\ntimeout", "backup failed"] {
    for line in log.lines() { tracker.observe(line, night) }
  }

  expect counts(tracker) == [("backup failed", 2), ("timeout", 1)]
}

fn hash_bytes(key: [u8]) -> u64 { xxh.xxh64(key) }

test "a text is the same key whether it's owned or borrowed" (key: Text) {
  var tracker = Tracker<Text>.new(hash_text, Settings { window: 30 })
  line = "error: {key}"
  borrowed = line.trim_prefix("error: ")
  tracker.observe(key, 1)
  tracker.observe(borrowed, 1)
  tracker.observe(borrowed, 2)
  expect counts(tracker) == [(key, 2)]
}

test "bytes are the same key whether they're a list or a slice" (key: List<u8>) {
  var tracker = Tracker<List<u8>>.new(hash_bytes, Settings { window: 30 })
  packet = concat(["head", key])
  tracker.observe(key, 1)
  tracker.observe(packet[4..], 1)
  tracker.observe(packet[4..], 2)
  expect counts(tracker) == [(key, 2)]
}
