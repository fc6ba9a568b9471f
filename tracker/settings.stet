// What a user chooses for a tracker, and the limits that follow from that.
part of quiet

pub type Positive = Int where it >= 1
pub type Distance = Int where it >= 0

pub data Settings {
  // How many periods a report covers, including the current one.
  window: Positive,

  // The most samples to hold at once. Each is one key and period pair.
  capacity: Positive = 100_000,

  // The share of key and period pairs to sample, while there's room.
  rate: Rate = 1.0,

  // The most periods by which a sighting may be ahead of the current one. With none, it may be any.
  longest_step: Distance? = none,
}

// How many samples a period keeps, however busy the others are.
internal fn Settings.share(self) -> Int {
  claim result >= 0 and 2 * result * @window <= @capacity < 2 * (result + 1) * @window

  @capacity / 2 / @window
}

// How many samples a tracker keeps when it has to lower a rate.
internal fn Settings.target(self) -> Int { @capacity - @capacity / 4 }

// The window that ends with this period, and starts no earlier than `start`.
fn Settings.window_until(self, period: Int, start: Int) -> Periods {
  proved require start <= period

  Periods { first: max(start, @earliest_with(period)), last: period }
}

// The earliest period that can have been in a window with this one. A window that would reach back
// past the smallest Int covers every period so far.
internal fn Settings.earliest_with(self, period: Int) -> Int { period.saturating_sub(@window - 1) }
