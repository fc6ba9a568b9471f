// Works out how much of each rate the chance of detection can't count on.
//
// At a requested rate of 1, there's no need for any: the tracker has seen every pair, and lowers a
// rate to what its samples bear out. Below 1, a period may owe its rate to the keys that it missed,
// since one more sample would have had it thinned. Those keys had less of a chance than it says.
import ./report { Stretch }
import ./sampling { Threshold, priority_count, rate_of }
import ./sampler { Span }

// How near a tracker is to its limits.
pub data Load { capacity: Int, share: Int, is_crowded: Bool }

pub fn with_margins(spans: [Span], requested: Threshold, load: Load) -> List<Stretch> {
  claim result.size == spans.size
  claim every i in 0..spans.size {
    result[i].periods == spans[i].periods and result[i].rate == rate_of(spans[i].threshold)
  }

  lowest = spans.map(span => span.threshold).min() else requested
  spans.map(span => Stretch {
    periods: span.periods,
    rate: rate_of(span.threshold),
    margin: margin_of(span.threshold, lowest, requested, load),
  })
}

fn margin_of(threshold: Threshold, lowest: Threshold, requested: Threshold, load: Load) -> F64 {
  is_lowered = lowest < requested
  if requested == priority_count or not (is_lowered or load.is_crowded) { return 0.0 }

  // One more sample could have filled the tracker. That costs a half with a capacity of 1, and
  // falls with the square root, since that's how widely the number of samples varies.
  var part = 1.0 - 0.5 / F64(load.capacity).sqrt()

  // One more could have taken a period past its share, but not to below the lowest rate.
  if is_lowered and threshold == requested {
    part *= max(F64(load.share) / (F64(load.share) + 1.0), F64(lowest) / F64(requested))
  }

  1.0 - part
}
