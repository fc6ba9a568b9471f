// Works out how much of each rate the chance of detection can't count on.
//
// At a requested rate of 1, there's no need for any: the tracker has seen every pair, and lowers a
// rate to what its samples bear out. Below 1, a period may owe its rate to the keys that it missed,
// since one more sample would have had it thinned. Those keys had less of a chance than it says.
import ./report { Periods, Stretch }
import ./sampling { Threshold, priority_count, rate_of }
import ./sampler { Span }

// How near a tracker is to its limits.
pub data Load { capacity: Int where it >= 1, share: Int where it >= 0, is_crowded: Bool }

pub type Margin = F64 where 0.0 <= it <= 1.0

// The margins of a period that has the requested rate, and of one whose rate was lowered.
pub data Margins { spared: Margin = 0.0, lowered: Margin = 0.0 }

pub fn Margins.at_least(self, other: Margins) -> Margins {
  Margins { spared: max(@spared, other.spared), lowered: max(@lowered, other.lowered) }
}

// The settings changed in this period. That doesn't undo how it and the earlier ones were sampled,
// so they keep these margins. In a list of them, the periods rise and the margins never do.
pub data Carried { until: Int, margins: Margins }

pub fn with_margins(
  spans: [Span],
  requested: Threshold,
  load: Load,
  carried: [Carried],
) -> List<Stretch> {
  claim result.size == spans.size
  claim every i in 0..spans.size {
    result[i].periods == spans[i].periods and result[i].rate == rate_of(spans[i].threshold)
  }

  current = margins_for(spans, requested, load)
  spans.map(span => {
    oldest = carried.get(carried.partition_point(each => each.until < span.periods.first))
    margins = if oldest is some(each) { current.at_least(each.margins) } else { current }
    Stretch {
      periods: span.periods,
      rate: rate_of(span.threshold),
      margin: if span.threshold == requested { margins.spared } else { margins.lowered },
    }
  })
}

pub fn margins_for(spans: [Span], requested: Threshold, load: Load) -> Margins {
  lowest = spans.map(span => span.threshold).min() else requested
  is_lowered = lowest < requested
  if requested == priority_count or not (is_lowered or load.is_crowded) { return Margins {} }

  part = sure_part(load.capacity)
  if not is_lowered { return Margins { spared: 1.0 - part } }

  // One more could have taken a period past its share, but not to below the lowest rate.
  of_share = max(F64(load.share) / (F64(load.share) + 1.0), F64(lowest) / F64(requested))
  Margins { spared: 1.0 - part * of_share, lowered: 1.0 - part }
}

// One more sample could have filled the tracker. That costs a half with a capacity of 1, and falls
// with the square root, since that's how widely the number of samples varies.
fn sure_part(capacity: Int) -> F64 {
  proved require capacity >= 1

  1.0 - 0.5 / F64(capacity).sqrt()
}

// To tighter settings, a rate that was lowered already is like a requested one below 1: it wasn't
// set by the samples that are now held, and one more could have had it lowered again.
pub fn for_tightening(capacity: Int) -> Margins {
  proved require capacity >= 1

  Margins { lowered: 1.0 - sure_part(capacity) }
}

// Has every period of the window keep at least these margins, for as long as it's in the window.
pub fn carry(edit carried: List<Carried>, window: Periods, margins: Margins) {
  carried.retain(each => each.until >= window.first)
  if margins == Margins {} { return }
  for edit each in carried { each.margins = each.margins.at_least(margins) }
  if carried.last()?.until != window.last { carried.push(Carried { until: window.last, margins }) }
}
