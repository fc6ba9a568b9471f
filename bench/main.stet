// Times ten million sightings in each of several shapes of stream.
import quiet { Settings, Tracker }
import /test/helpers/hashes { own_number }

const sightings = 10_000_000

fn time(name: Str, settings: Settings, per_period: Int, key_of: fn(Int) -> Int, step: Int = 1) {
  var tracker = Tracker<Int>.new(own_number, settings)
  start = Clock.monotonic()
  for n in 0..sightings { tracker.observe(key_of(n), n / per_period * step) }
  observed = Clock.monotonic()
  report = tracker.report(10)
  reporting = Clock.monotonic() - observed
  each = (observed - start).micros() * 1000 / sightings
  rate = report.chance_of_detection(1).to_fixed(4)
  Console.print("{name}: {each} ns a sighting, {reporting.ms()} ms a report, lowest rate {rate}")
}

fn main() {
  month = Settings { window: 30 }
  time("repeats", month, 100_000, n => n % 1000)
  time("new keys", month, 100_000, n => n)
  time("steady keys", month, 100_000, n => n % 100_000)
  time("short periods", Settings { window: 1_000_000 }, 10, n => n)
  time("a share of 1", Settings { window: 50_000 }, 10, n => n)
  time("gaps", Settings { window: 1_000_000, capacity: 100 }, 1, n => n, 2)
  time("one key", Settings { window: 1_000_000 }, 1, _ => 0)
  time("large capacity", Settings { window: 30, capacity: 2_000_000 }, 100_000, n => n)
}
