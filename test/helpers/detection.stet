// Compares the stated chance of detection with the share of keys that's really found, on average
// over many runs. Nothing is random, so the same runs always give the same numbers.
import quiet { Tracker }

// The keys whose fate is measured: `count` of them from `first`, each in `appearances` periods.
pub data Watched { first: Int, count: Int, appearances: Int }

// What one run's tracker promised the watched keys, and how many of them it found.
pub data Outcome { stated: F64, found: Int, watched: Int }

pub fn Watched.outcome(self, tracker: Tracker<Int>) -> Outcome {
  // Every followed key has a sample, so this lists them all.
  report = tracker.report(tracker.sample_count)
  Outcome {
    stated: report.chance_of_detection(@appearances),
    found: report.findings.count(finding => @first <= finding.key < @first + @count),
    watched: @count,
  }
}

// The mean stated chance and share found, and the standard error of their difference.
pub data Means { stated: F64, found: F64, error: F64 }

// Each run has to watch keys of its own, and as many as the other runs do.
pub fn measure<E>(runs: Int, outcome_of: fn(Int) -> Outcome fails E) -> Means fails E {
  var stated = 0.0, found = 0, watched = 0, excesses = 0.0, squares = 0.0
  for run in 0..runs {
    outcome = outcome_of(run)
    stated += outcome.stated
    found += outcome.found
    watched += outcome.watched
    excess = outcome.stated - F64(outcome.found) / F64(outcome.watched)
    excesses += excess
    squares += excess * excess
  }

  n = F64(runs)
  error = (squares - excesses * excesses / n).abs().sqrt() / n
  Means { stated: stated / n, found: F64(found) / F64(watched), error }
}
