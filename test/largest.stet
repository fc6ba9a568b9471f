// Saves and restores a full tracker of the default capacity, in the shapes that could be slow.
import quiet { Settings, Tracker }
import /test/helpers/hashes { own_number }

fn is_quick(name: Str, settings: Settings, sighting: fn(Int) -> (Int, Int)) -> Bool {
  var tracker = Tracker<Int>.new(own_number, settings)
  for n in 0..100_000 {
    (key, period) = sighting(n)
    tracker.observe(key, period)
  }

  start = Clock.monotonic()
  saved = tracker.save()
  saving = Clock.monotonic() - start
  same = Tracker<Int>.restore(saved, own_number, settings)
  restoring = Clock.monotonic() - start - saving
  smaller = Tracker<Int>.restore(saved, own_number, Settings { ..settings, capacity: 80_000 })
  shrinking = Clock.monotonic() - start - saving - restoring

  Console.print(
    "{name}: {saved.size} bytes, saved in {saving}, restored in {restoring} or {shrinking}"
  )
  saved.size < 10_000_000
    and [saving, restoring, shrinking].all(time => time < 1s)
    and same.report(100_000) == tracker.report(100_000)
    and smaller.sample_count == 60_000
}

fn main() -> u8 {
  long = Settings { window: 1_000_000 }
  passes = [
    is_quick("one period", Settings { window: 30 }, n => (n, 1)),
    is_quick("wide numbers", long, n => (Int.max_value() - n, Int.min_value() + 2 * n)),
    is_quick("one key", long, n => (0, 2 * n)),
    is_quick("a share of 1", Settings { window: 40_000 }, n => (n, n / 3)),
  ]

  if passes.has(false) { 1 } else { 0 }
}
