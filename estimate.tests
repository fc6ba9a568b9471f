// The estimate for a key that's followed from night 11 of 20, given the rates of the first ten.
fn missed(rates: [F64], longest_gap: Int) -> F64 {
  var stretches = List<Stretch>()
  for at, rate in rates + [1.0] {
    last = if at < rates.size { at + 1 } else { 20 }
    stretches.push(Stretch { periods: Periods { first: at + 1, last }, rate })
  }

  // It came on 6 of the last ten nights, which is a pace of a half.
  evidence = Evidence {
    followed_since: 11,
    last_seen: 20,
    periods: 6,
    longest_gap,
    longest_absence: longest_gap,
  }

  missed_periods(evidence, Periods { first: 1, last: 20 }, blind_stretches(stretches))
}

const low = 0.01

test "only the nights that weren't sampled in full are credited, wherever they lie" {
  expect missed([1.0, low, 1.0, 1.0, low, low, 1.0, 1.0, 1.0, low], 0) == 2.0
  expect missed([1.0; 10], 0) == 0.0
}

test "a key that would have been caught since the last low rate is credited with nothing" {
  expect missed([low, low, low, low, low, low, low, low, 1.0, 1.0], 1) == 0.0
  expect missed([low, low, low, low, low, low, low, low, 1.0, 1.0], 2) == 4.0
}

test "a quiet weekend doesn't cancel the weekdays that were missed" {
  expect missed([low, low, low, low, low, low, 1.0, 1.0, low, low], 2) == 4.0
}
