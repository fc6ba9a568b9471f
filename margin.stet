// Works out how much of each rate the chance of detection can't count on.
//
// At a requested rate of 1, there's no need for any: the tracker has seen every pair, and lowers a
// rate to what its samples bear out. Below 1, a period may owe its rate to the keys that it missed,
// since one more sample would have had it thinned. Those keys had less of a chance than it says.
// How much less depends on the rates of the periods that it was competing with, and that stays so
// after they've expired.
import ./period_rates { Span }
import ./report { Periods, Stretch }
import ./sampling { Threshold, priority_count, rate_of }

// How near a tracker is to its limits.
pub data Load { capacity: Int where it >= 1, share: Int where it >= 0, is_crowded: Bool }

pub type Margin = F64 where 0.0 <= it <= 1.0

// The margins of a period that has the requested rate, and of one whose rate was lowered.
pub data Margins { spared: Margin = 0.0, lowered: Margin = 0.0 }

pub fn Margins.at_least(self, other: Margins) -> Margins {
  Margins { spared: max(@spared, other.spared), lowered: max(@lowered, other.lowered) }
}

// Being lowered never makes a period count for more than if it had been spared.
fn Margins.of(self, threshold: Threshold, requested: Threshold) -> F64 {
  if threshold == requested { return @spared }
  most = F64(requested) * (1.0 - @spared)
  if F64(threshold) > most { max(@lowered, 1.0 - most / F64(threshold)) } else { @lowered }
}

// Room was made in this period, or the settings changed. That doesn't undo how it and the earlier
// ones were sampled, so they keep these margins. In a list, the periods rise and the margins fall.
pub data Carried { until: Int, margins: Margins }

pub fn with_margins(
  spans: [Span],
  requested: Threshold,
  current: Margins,
  carried: [Carried],
) -> List<Stretch> {
  claim result.size == spans.size
  claim every i in 0..spans.size {
    result[i].periods == spans[i].periods and result[i].rate == rate_of(spans[i].threshold)
  }

  spans.map(span => {
    oldest = carried.get(carried.partition_point(each => each.until < span.periods.first))
    margins = if oldest is some(each) { current.at_least(each.margins) } else { current }
    Stretch {
      periods: span.periods,
      rate: rate_of(span.threshold),
      margin: margins.of(span.threshold, requested),
    }
  })
}

// `lowest` is the lowest threshold of any period that has been in the window with these ones.
pub fn margins_for(lowest: Threshold, requested: Threshold, load: Load) -> Margins {
  is_lowered = lowest < requested
  if requested == priority_count or not (is_lowered or load.is_crowded) { return Margins {} }

  part = sure_part(load.capacity)
  if not is_lowered { return Margins { spared: 1.0 - part, lowered: 1.0 - part } }

  // With no share, one more could have taken a period down to the lowest rate.
  if load.share == 0 {
    return Margins { spared: 1.0 - part * (F64(lowest) / F64(requested)), lowered: 1.0 - part }
  }

  // Otherwise it could have been thinned to its share. A lowered period only risks that when one
  // more would have filled the tracker. That's rare if it's large, and costs under 8 / √capacity.
  Margins {
    spared: 1.0 - part * sure_part(load.share),
    lowered: 1.0 - part * sure_part(max(load.share, load.capacity / 256)),
  }
}

// One more sample could have gone past this limit. That costs a half with a limit of 1, and falls
// with the square root, since that's how widely the number of samples varies.
fn sure_part(limit: Int) -> F64 {
  proved require limit >= 1

  claim 0.0 <= result <= 1.0

  1.0 - 0.5 / F64(limit).sqrt()
}

// To tighter settings, a rate that was lowered already is like a requested one below 1: it wasn't
// set by the samples that are now held, and one more could have had it lowered again.
pub fn for_tightening(capacity: Int) -> Margins {
  proved require capacity >= 1

  Margins { lowered: 1.0 - sure_part(capacity) }
}

// Has every period of the window keep at least these margins, for as long as it's in the window.
pub fn carry(edit carried: List<Carried>, window: Periods, margins: Margins) {
  carried.retain(each => each.until >= window.first)
  if margins == Margins {} { return }
  for edit each in carried { each.margins = each.margins.at_least(margins) }

  // The new entry stands for any that now has the same margins.
  carried.retain(each => each.margins != margins)
  if carried.last()?.until != window.last { carried.push(Carried { until: window.last, margins }) }
}
