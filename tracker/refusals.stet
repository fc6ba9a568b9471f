// The two reasons for which a period is refused, each with the test that finds it.
part of quiet

// Periods can't go backward, since a late sighting can't be told from a repeat.
pub data Late { period: Int, current: Int }

Late is Shown {
  fn text(self) -> Text {
    "period {@period} is over, and the current one is {@current}"
  }
}

// The window that would end with this period.
fn Tracker.window_at(self, period: Int) -> Periods fails Late {
  periods = @periods else return Periods { first: period, last: period }
  if period < periods.last { fail Late { period, current: periods.last } }
  @settings.window_until(period, periods.first)
}

// The sighting's period is probably corrupt, and moving there would expire the evidence for good.
pub data TooFarAhead { period: Int, current: Int }

TooFarAhead is Shown {
  fn text(self) -> Text {
    "period {@period} is more than longest_step after the current one, which is {@current}"
  }
}

// Two periods can be further apart than an Int can say.
fn Tracker.check_step(self, period: Int) fails TooFarAhead {
  if @settings.longest_step is some(longest)
      and @periods is some(window)
      and i128(period) - i128(window.last) > longest {
    fail TooFarAhead { period, current: window.last }
  }
}
