// Checks the stated chance of detection below a rate of 1, at capacities of 100 or more.
// test/chances.sh builds and runs this.
import quiet { Report, Settings, Tracker }
import random
import /test/helpers/detection { Means, Watched, measure }
import /test/helpers/hashes { own_number }

// One-off keys or watched ones in the current period, a few steady keys in each later period up to
// the given one, a number of periods passing, or a save and a restore.
type Step = others(Int) | watched(Int) | trickle(Int, Int) | wait(Int) | restart(Settings)

// A tracker's settings, and all that then happens to it.
data Stream { settings: Settings, steps: List<Step> }

// Each run has keys of its own, and starts in period 1.
fn Stream.play(self, run: Int) -> (Watched, Tracker<Int>) {
  var tracker = Tracker<Int>.new(own_number, @settings)
  first = run * 100_000_000
  steady = first + 1_000_000
  var period = 1, watched = 0, other = steady + 1000
  for step in @steps {
    match step {
      :others(count) => {
        for key in other..other + count { tracker.observe(key, period) }
        other += count
      }
      :watched(count) => {
        for key in first..first + count { tracker.observe(key, period) }
        watched = count
      }
      :trickle(count, last) => while period < last {
        period += 1
        for key in steady..steady + count { tracker.observe(key, period) }
      }
      :wait(periods) => {
        period += periods
        tracker.advance(period)
      }
      :restart(settings) => tracker = Tracker<Int>.restore(tracker.save(), own_number, settings)
    }
  }

  appearances = @steps.count(step => step is :watched(_))
  (Watched { first, count: watched, appearances }, tracker)
}

fn Stream.means(self, runs: Int) -> Means {
  measure(runs, run => {
    (watched, tracker) = @play(run)
    watched.outcome(tracker)
  })
}

fn Stream.report(self, run: Int) -> Report<Int> { @play(run).1.report(1_000_000) }

fn is_fair(name: Str, stream: Stream, share: F64) -> Bool {
  Means { stated, found, error } = stream.means(5000)
  Console.print("{name}: stated {stated.to_fixed(3)}, and found {found.to_fixed(3)}")
  found.is_near(share, 0.005) and found / 2.0 <= stated <= found + 3.0 * error
}

fn is_fair_once_a_flood_has_expired() -> Bool {
  settings = Settings { window: 365, capacity: 1000, rate: 0.5 }
  stream = Stream { settings, steps: [:others(24_000), :wait(1), :watched(3), :trickle(1, 366)] }
  var restarted = copy stream
  restarted.steps.insert(3, :restart(settings))
  is_fair("an expired flood", stream, 0.3)
    and every run in 0..5000 { restarted.report(run) == stream.report(run) }
}

fn is_fair_after_a_milder_flood() -> Bool {
  steps: List<Step> = [
    :others(18_000),
    :wait(1),
    :others(6000),
    :wait(1),
    :watched(6),
    :trickle(1, 365),
    :wait(1),
    :others(1500),
    :wait(1),
    :others(3000),
  ]

  settings = Settings { window: 365, capacity: 1000, rate: 0.2 }
  is_fair("a milder flood", Stream { settings, steps }, 0.128)
}

// A number from `low` to `high`, as likely to be of one order of magnitude as another.
fn draw(edit rng: random.Rng, low: F64, high: F64) -> Int {
  (low * (high / low).pow(rng.float())).round().to_int() else panic("it's between the two")
}

// Small shares have the most to lose by one more sample.
fn draw_settings(edit rng: random.Rng, rate: F64) -> Settings {
  capacity = draw(edit rng, 100.0, 150.0)
  share = [0, 0, 1, 1, 2, 5][rng.below(6)]
  Settings { window: if share == 0 { capacity } else { capacity / 2 / share }, capacity, rate }
}

// Watched keys follow a flood, and a trickle of others may or may not fill the tracker before that
// expires. The report is made just afterward, perhaps after another flood or a change of settings.
fn draw_stream(edit rng: random.Rng) -> Stream {
  rate = [0.1, 0.2, 0.5, 0.9][rng.below(4)]
  settings = draw_settings(edit rng, rate)
  full = F64(settings.capacity) / rate
  var steps: List<Step> = [:others(draw(edit rng, 3.0 * full, 30.0 * full)), :wait(1)]
  if rng.below(4) == 0 { steps.push(:others(draw(edit rng, 1.0, full))) }

  watched = draw(edit rng, 1.0 / rate, 5.0 / rate)
  steps.push(:watched(watched))
  var now = 2, window = settings.window
  if rng.below(4) == 0 {
    steps.extend([:wait(1), :watched(watched)])
    now += 1
  }

  if rng.below(4) == 0 {
    changed = draw_settings(edit rng, rate)
    steps.push(:restart(changed))
    window = changed.window
  }

  each_period = 1 + draw(edit rng, full / 4.0, full / 2.0) / window
  busy_until = min(window, now + draw(edit rng, full / 6.0, full / 3.0) / each_period)
  steps.extend([:trickle(each_period, busy_until), :wait(window + 1 - busy_until)])
  if rng.below(3) == 0 { steps.push(:others(draw(edit rng, full / 4.0, 2.0 * full))) }
  Stream { settings, steps }
}

fn overstates_no_drawn_stream() -> Bool {
  var rng = random.new(1), overstated = 0
  for _ in 0..50 {
    stream = draw_stream(edit rng)
    Means { stated, found, error } = stream.means(3000)
    if stated > found + 3.0 * error {
      Console.print("stated {stated.to_fixed(3)}, and found {found.to_fixed(3)}, in {stream}")
      overstated += 1
    }
  }

  overstated == 0
}

fn main() -> u8 {
  passes = [
    is_fair_once_a_flood_has_expired(),
    is_fair_after_a_milder_flood(),
    overstates_no_drawn_stream(),
  ]

  if passes.has(false) { 1 } else { 0 }
}
