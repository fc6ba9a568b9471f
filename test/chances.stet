// Compares the stated chance of detection with the share of keys that's really found, below a rate
// of 1 and at capacities of 100 or more. Nothing is random, so each run gives the same numbers.
import quiet { Report, Settings, Tracker }

fn own_number(key: Int) -> u64 { u64(key) }

// One-off keys, watched keys, one other key in each period up to this one, or a save and a restore.
type Step = others(Int) | watched(Int) | trickle_until(Int) | next | restart(Settings)

data Stream { settings: Settings, steps: List<Step> }

// Each run has keys of its own, and starts in period 1. Returns the share of the watched keys that
// was found, and the report.
fn Stream.play(self, run: Int) -> (F64, Report<Int>) {
  var tracker = Tracker<Int>.new(own_number, @settings)
  first = run * 100_000_000
  steady = first + 1_000_000
  var period = 1, watched = 0, other = steady + 1
  for step in @steps {
    match step {
      :others(count) => {
        for key in other..other + count { tracker.observe(key, period) }
        other += count
      }
      :watched(count) => {
        for key in first..first + count { tracker.observe(key, period) }
        watched = count
      }
      :trickle_until(last) => while period < last {
        period += 1
        tracker.observe(steady, period)
      }
      :next => {
        period += 1
        tracker.advance(period)
      }
      :restart(settings) => tracker = Tracker<Int>.restore(tracker.save(), own_number, settings)
    }
  }

  report = tracker.report(1_000_000)
  (F64(report.findings.count(finding => finding.key < steady)) / F64(watched), report)
}

// The means over many runs, and the standard error of their difference.
data Means { stated: F64, found: F64, error: F64 }

fn Stream.means(self, runs: Int) -> Means {
  var stated = 0.0, found = 0.0, squares = 0.0
  for run in 0..runs {
    (share, report) = @play(run)
    chance = report.chance_of_detection(@steps.count(step => step is :watched(_)))
    stated += chance
    found += share
    squares += (chance - share).powi(2)
  }

  n = F64(runs)
  error = (squares - (stated - found).powi(2) / n).abs().sqrt() / n
  Means { stated: stated / n, found: found / n, error }
}

fn is_fair(name: Str, stream: Stream, share: F64) -> Bool {
  Means { stated, found, error } = stream.means(5000)
  Console.print("{name}: stated {stated.to_fixed(3)}, and found {found.to_fixed(3)}")
  found.is_near(share, 0.005) and found / 2.0 <= stated <= found + 3.0 * error
}

fn is_fair_once_a_flood_has_expired() -> Bool {
  settings = Settings { window: 365, capacity: 1000, rate: 0.5 }
  stream = Stream { settings, steps: [:others(24_000), :next, :watched(3), :trickle_until(366)] }
  var restarted = copy stream
  restarted.steps.insert(3, :restart(settings))
  is_fair("an expired flood", stream, 0.3)
    and every run in 0..5000 { restarted.play(run) == stream.play(run) }
}

fn is_fair_after_a_milder_flood() -> Bool {
  steps: List<Step> = [
    :others(18_000),
    :next,
    :others(6000),
    :next,
    :watched(6),
    :trickle_until(365),
    :next,
    :others(1500),
    :next,
    :others(3000),
  ]

  settings = Settings { window: 365, capacity: 1000, rate: 0.2 }
  is_fair("a milder flood", Stream { settings, steps }, 0.128)
}

fn main() -> u8 {
  if [is_fair_once_a_flood_has_expired(), is_fair_after_a_milder_flood()].has(false) {
    1
  } else {
    0
  }
}
