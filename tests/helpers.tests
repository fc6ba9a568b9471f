// What several files of tests do with a tracker. Their hash functions are in test/helpers, where
// the scripts can use them too.
import quiet { Report, Settings, Tracker }
import /test/helpers/hashes { hash_text, seeded_number }

pub const month = Settings { window: 30 }

pub fn log_keys(edit tracker: Tracker<Int>, night: Int, first: Int, count: Int) {
  for key in first..first + count { tracker.observe(key, night) }
}

// Each listed key, with its guaranteed count.
pub fn counts<K: Key + Copy + Owned>(tracker: Tracker<K>, top: Size = 100) -> List<(K, Int)> {
  tracker.report(top).findings.map(finding => (finding.key, finding.guaranteed))
}

pub fn rate_in(report: Report<Int>, period: Int) -> F64 {
  stretch = report.stretches.first_where(each => period <= each.periods.last) else panic("no rate")
  stretch.rate
}

pub fn restored_numbers(saved: [u8], settings: Settings, seed: u64 = 0) -> Tracker<Int> {
  Tracker<Int>.restore(saved, seeded_number(_, seed), settings)
}

pub fn restored_texts(saved: [u8], settings: Settings) -> Tracker<Text> {
  Tracker<Text>.restore(saved, hash_text, settings)
}
