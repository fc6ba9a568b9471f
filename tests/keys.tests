// Passes keys in the forms that a caller has them in.
import quiet { Settings, Tracker }
import xxh

fn hash_text(key: Str) -> u64 { xxh.xxh64(key) }

test "the lines of a log can be passed as they are" {
  var tracker = Tracker<Text>.new(hash_text, Settings { window: 30 })
  for night, log in ["backup failed\ntimeout", "backup failed"] {
    for line in log.lines() { tracker.observe(line, night) }
  }

  expect tracker.report(10).findings.map(finding => (finding.key, finding.guaranteed))
    == [("backup failed", 2), ("timeout", 1)]
}
