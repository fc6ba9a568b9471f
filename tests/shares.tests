// Checks what each period is left with, whatever the others bring. This knows nothing of how room
// is made. No key comes twice, so each finding is one sample.
import quiet { Settings, Tracker }
import ./draws { draw }
import /test/helpers/hashes { seeded_number }

type Window = Int where 1 <= it <= 6
type Capacity = Int where 1 <= it <= 60
type Quarters = Int where 1 <= it <= 4
type Few = Int where 0 <= it <= 8
type Night = calm(Few) | busy(Few) | flood

data Setup { window: Window, capacity: Capacity, rate: Quarters, seed: u64 }

fn keys_of(night: Night, period: Int) -> List<Int> {
  count = match night {
    :calm(few) => Int(few)
    :busy(few) => 10 + 5 * few
    :flood => 300
  }

  List.filled_by(count, n => 1000 * period + n)
}

fn expect_shares(setup: Setup, nights: [Night]) {
  Setup { window, capacity, rate: quarters, seed } = setup
  rate = F64(quarters) / 4.0
  share = capacity / (2 * window)
  var tracker = Tracker<Int>.new(seeded_number(_, seed), Settings { window, capacity, rate })
  for now, night in nights {
    tracker.advance(now)
    for key in keys_of(night, now) { tracker.observe(key, now) }
    report = tracker.report(capacity)
    for stretch in report.stretches {
      for period in stretch.periods.first..=stretch.periods.last {
        keys = keys_of(nights[period], period)
        wanted = keys.count(key => draw(seeded_number(key, seed), period) < rate)
        kept = report.findings.count(finding => finding.last_seen == period)
        expect kept >= min(wanted, share)
        expect wanted > share or stretch.rate == rate
      }
    }
  }
}

test "a period keeps its share, or else all its samples and the requested rate" (
  setup: Setup,
  nights: List<Night>,
) {
  expect_shares(setup, nights)
}

test "every mix of four nights keeps its shares, whether those are 0, 1 or more" {
  kinds: List<Night> = [:calm(0), :calm(2), :busy(0), :flood]
  setup = Setup { window: 3, capacity: each(5, 6, 12, 30), rate: each(2, 4), seed: 0 }
  for mix in 0..256 {
    expect_shares(setup, List.filled_by(4, at => kinds[(mix >> (2 * at)) % 4]))
  }
}
