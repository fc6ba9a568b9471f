// Measures how low the chance of detection runs, for README.md's table. It's given a capacity, and
// takes several minutes, or 40 for the default.
import quiet { Settings, Tracker }
import /test/helpers/hashes { own_number }

const sightings_per_stream = 200_000_000

// The same keys come in every period for two windows. Returns how far the stated chance is below
// the share found, as a part of that share, and the standard error of that.
fn shortfall(settings: Settings, keys: Int) -> (F64, F64) {
  runs = (sightings_per_stream / (2 * settings.window * keys)).clamp(2, 50_000)
  var found = 0.0, gaps = 0.0, squares = 0.0
  for run in 0..runs {
    var tracker = Tracker<Int>.new(own_number, settings)
    for period in 0..2 * settings.window {
      for key in run * keys..(run + 1) * keys { tracker.observe(key, period) }
    }

    report = tracker.report(keys)
    share = F64(report.findings.size) / F64(keys)
    gap = share - report.chance_of_detection(settings.window)
    found += share
    gaps += gap
    squares += gap * gap
  }

  (gaps / found, (squares - gaps * gaps / F64(runs)).abs().sqrt() / found)
}

// It's worst where the chance is small, so the low rate gives a key about one chance in five.
fn main() {
  capacity = Env.args().first()?.to_int() else panic("give a capacity")
  for window in [1, 2, 5, 10, 30, 365, 1000] {
    for rate in [1.0, 0.2 / F64(window)] {
      var line = "window {window}, rate {rate.to_fixed(4)}:"
      for keys in [capacity + 1, 4 * capacity, 5 * capacity, 10 * capacity, 30 * capacity] {
        (part, error) = shortfall(Settings { window, capacity, rate }, keys)
        line.add(" {(100.0 * part).to_fixed(1)}% ± {(100.0 * error).to_fixed(1)}")
      }

      Console.print(line)
    }
  }
}
