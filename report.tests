import sim
import tasks

fn stretch(first: Int, last: Int, rate: F64) -> Stretch {
  Stretch { periods: Periods { first, last }, rate }
}

fn chance(stretches: [Stretch], appearances: Int) -> F64 {
  Report<Int> {
    periods: none,
    findings: [],
    is_rate_lowered: false,
    stretches,
  }.chance_of_detection(appearances)
}

test "the chance is for a key that appeared when the rates were lowest" {
  stretches = [stretch(1, 2, 0.1), stretch(3, 3, 0.5), stretch(4, 9, 1.0)]
  expect chance(stretches, 1).is_near(0.1, 1e-12)
  expect chance(stretches, 2).is_near(0.19, 1e-12)
  expect chance(stretches, 3).is_near(0.595, 1e-12)
  expect chance(stretches, 4) == 1.0
}

test "the lowest rates count first, wherever they lie" {
  stretches = [stretch(1, 4, 1.0), stretch(5, 5, 0.5), stretch(6, 6, 1.0), stretch(7, 8, 0.1)]
  expect chance(stretches, 1).is_near(0.1, 1e-12)
  expect chance(stretches, 3).is_near(0.595, 1e-12)
  expect chance(stretches, 4) == 1.0
}

test "a margin comes off its rate before the lowest are chosen" {
  stretches = [stretch(1, 1, 0.2), Stretch { ..stretch(2, 2, 0.4), margin: 0.75 }]
  expect chance(stretches, 1).is_near(0.1, 1e-12)
  expect chance(stretches, 2).is_near(0.28, 1e-12)
}

test "a key can't have more tries than the window has periods" {
  expect chance([stretch(1, 2, 0.5)], Int.max_value()).is_near(0.75, 1e-12)
}

test "there's no chance without an appearance, a window or a rate" {
  expect "{chance([stretch(1, 9, 1.0)], 0)}" == "0"
  expect chance([], 5) == 0.0
  expect chance([stretch(1, 9, 0.0)], 5) == 0.0
}

test "a tiny rate still gives a chance" {
  expect (chance([stretch(1, 9, 1e-18)], 3) / 3e-18).is_near(1.0, 1e-12)
}

test "a negative number of appearances is the caller's mistake, and gets no answer" {
  sim.allow_panics(1)
  expect tasks.isolated(() => chance([stretch(1, 9, 0.5)], -1)) fails tasks.StopReport { .. }
}
