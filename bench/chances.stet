// Measures how low the chance of detection runs, for the table in docs/reference.md. It's given a
// capacity, and takes several minutes, or 40 for the default.
import quiet { Settings, Tracker }
import /test/helpers/detection { Means, Watched, measure }
import /test/helpers/hashes { own_number }

const sightings_per_stream = 200_000_000

// The same keys come in every period for two windows.
fn evenly_busy(settings: Settings, keys: Int) -> Means {
  runs = (sightings_per_stream / (2 * settings.window * keys)).clamp(2, 50_000)
  measure(runs, run => {
    var tracker = Tracker<Int>.new(own_number, settings)
    for period in 0..2 * settings.window {
      for key in run * keys..(run + 1) * keys { tracker.observe(key, period) }
    }

    Watched { first: run * keys, count: keys, appearances: settings.window }.outcome(tracker)
  })
}

// How far the stated chance is below the share found, as a percentage of that share.
fn shortfall(means: Means) -> Text {
  percent = 100.0 / means.found
  "{(percent * (means.found - means.stated)).to_fixed(1)}% ± {(percent * means.error).to_fixed(1)}"
}

// It's worst where the chance is small, so the low rate gives a key about one chance in five.
fn main() {
  capacity = Env.args().first()?.to_int() else panic("give a capacity")
  for window in [1, 2, 5, 10, 30, 365, 1000] {
    for rate in [1.0, 0.2 / F64(window)] {
      var line = "window {window}, rate {rate.to_fixed(4)}:"
      for keys in [capacity + 1, 4 * capacity, 5 * capacity, 10 * capacity, 30 * capacity] {
        line.add(" {shortfall(evenly_busy(Settings { window, capacity, rate }, keys))}")
      }

      Console.print(line)
    }
  }
}
