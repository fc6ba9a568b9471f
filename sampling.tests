test "the threshold is just above the last priority that fits" (priorities: List<Priority>) {
  sorted = priorities.sorted()
  expect threshold_to_fit(priorities, 0) == 0
  for at, last in sorted {
    is_tied = sorted.get(at + 1) == last
    expect threshold_to_fit(priorities, at + 1) == if is_tied { last } else { last + 1 }
  }
}

test "priorities that tie are dropped together" {
  expect threshold_to_fit([5, 9, 9, 9], 2) == 9
  expect threshold_to_fit([0, 0], 1) == 0
}

test "even the smallest rate samples something" {
  expect threshold_for(F64.smallest_normal()) == 1
  expect threshold_for(1.0) == priority_count
}

// The prover allows for rounding, so it can't see that there is none.
test "a threshold's rate is exact, so a lower threshold has a lower rate" (threshold: Threshold) {
  expect (rate_of(threshold) * F64(priority_count)).to_int() == threshold
  expect rate_of(0) == 0.0 and rate_of(priority_count) == 1.0
  if threshold > 0 { expect rate_of(threshold - 1) < rate_of(threshold) }
}
