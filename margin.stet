// Works out each rate's margin, which is the part that the chance of detection can't count on.
//
// At a requested rate of 1, the tracker has seen every pair, and lowers a rate to what its samples
// bear out. Below 1, a period may owe its rate to the keys that it missed, since one more sample
// would have had it thinned. Those keys had less of a chance than the rate says. How much less
// depends on the period's *rivals*, which are the periods that have been in a window with it.
//
// A period gets the larger of two margins:
// - The current one, which goes by how full the tracker is, and by the lowest rate of the window
//   and its rivals. A lowered rate stops counting when its period's last rival expires, which is
//   `window` - 1 periods after it expired itself.
// - A carried one. Making room, or changing the window or capacity, erases some of what the current
//   one was worked out from, so that's stored first. It lapses when the periods that were then in
//   the window have expired.
//
// So the current margin relies on the sampler still knowing the rates of expired periods. It only
// forgets them in `Sampler.lower` and `Sampler.narrow`, and before either is called, one of the two
// `carry_before` functions has to be.
import ./period_rates { Sampler, Span }
import ./quiet { Settings }
import ./report { Periods, Stretch }
import ./sampling { Threshold, priority_count, rate_of }

pub type Margin = F64 where 0.0 <= it <= 1.0

// The margins of a period that has the requested rate, and of one whose rate was lowered.
pub data Margins { spared: Margin = 0.0, lowered: Margin = 0.0 }

fn Margins.at_least(self, other: Margins) -> Margins {
  Margins { spared: max(@spared, other.spared), lowered: max(@lowered, other.lowered) }
}

// Being lowered never makes a period count for more than if it had been spared.
fn Margins.of(self, threshold: Threshold, requested: Threshold) -> F64 {
  if threshold == requested { return @spared }
  most = F64(requested) * (1.0 - @spared)
  if F64(threshold) > most { max(@lowered, 1.0 - most / F64(threshold)) } else { @lowered }
}

// Room was made in this period, or the settings changed. That doesn't undo how it and the earlier
// ones were sampled, so they keep these margins. In a list, the periods rise and the margins fall.
pub data Carried { until: Int, margins: Margins }

// What a tracker holds, and the settings that it has to fit in.
pub data Load { settings: Settings, window: Periods, sample_count: Int }

fn Load.is_crowded(self) -> Bool { @sample_count >= @settings.target() }

fn Load.earliest_rival(self) -> Int { @settings.earliest_with(@window.first) }

// Gives each of the window's spans its rate and its margin.
pub fn with_margins(
  spans: [Span],
  sampler: Sampler,
  load: Load,
  carried: [Carried],
) -> List<Stretch> {
  claim result.size == spans.size
  claim every i in 0..spans.size {
    result[i].periods == spans[i].periods and result[i].rate == rate_of(spans[i].threshold)
  }

  current = current_margins(sampler, load)
  spans.map(span => {
    oldest = carried.get(carried.partition_point(each => each.until < span.periods.first))
    margins = if oldest is some(each) { current.at_least(each.margins) } else { current }
    Stretch {
      periods: span.periods,
      rate: rate_of(span.threshold),
      margin: margins.of(span.threshold, sampler.requested),
    }
  })
}

fn current_margins(sampler: Sampler, load: Load) -> Margins {
  margins_for(sampler.lowest_from(load.earliest_rival()), sampler.requested, load)
}

// This carries less than the current margins: just what making room can erase. The tracker may no
// longer be crowded, and if it lowers a rate, it forgets its expired cuts. It can forget periods'
// own rates too, but with a share, the rate that it's about to lower calls for the same margins.
pub fn carry_before_making_room(
  edit carried: List<Carried>,
  sampler: Sampler,
  load: Load,
  will_lower: Bool,
) {
  since = load.earliest_rival()
  lowest_cut = if will_lower { sampler.cuts.lowest_from(since) } else { priority_count }
  carry(edit carried, load.window, margins_for(lowest_cut, sampler.requested, load))
}

// This carries all of the current margins, since the new settings would give others.
pub fn carry_before_resizing(edit carried: List<Carried>, sampler: Sampler, from: Load, to: Load) {
  var margins = current_margins(sampler, from)

  // To tighter settings, a rate that was lowered already is like a requested one below 1: it wasn't
  // set by the samples that are now held, and one more could have had it lowered again. This is the
  // only margin that a requested rate of 1 can have.
  is_tighter =
    to.settings.window < from.settings.window or to.settings.capacity < from.settings.capacity
  if is_tighter and sampler.lowest_from(from.window.first) < sampler.requested {
    margins = margins.at_least(Margins { lowered: 1.0 - sure_part(to.settings.capacity) })
  }

  carry(edit carried, to.window, margins)
  carried.shrink_to_fit()
}

// Has every period of the window keep at least these margins, and drops those that have lapsed.
fn carry(edit carried: List<Carried>, window: Periods, margins: Margins) {
  carried.retain(each => each.until >= window.first)
  if margins == Margins {} { return }
  for edit each in carried { each.margins = each.margins.at_least(margins) }

  // The new entry stands for any that now has the same margins.
  carried.retain(each => each.margins != margins)
  if carried.last()?.until != window.last { carried.push(Carried { until: window.last, margins }) }
}

// The margins that a load calls for, if this is the lowest threshold among the rivals.
fn margins_for(lowest: Threshold, requested: Threshold, load: Load) -> Margins {
  is_lowered = lowest < requested
  if requested == priority_count or not (is_lowered or load.is_crowded()) { return Margins {} }

  capacity = load.settings.capacity
  part = sure_part(capacity)
  if not is_lowered { return Margins { spared: 1.0 - part, lowered: 1.0 - part } }

  // With no share, one more could have taken a period down to the lowest rate.
  share = load.settings.share()
  if share == 0 {
    return Margins { spared: 1.0 - part * (F64(lowest) / F64(requested)), lowered: 1.0 - part }
  }

  // Otherwise it could have been thinned to its share. A lowered period only risks that when one
  // more would have filled the tracker. That's rare if it's large, and costs under 8 / √capacity,
  // which is what a limit of capacity / 256 costs: 0.5 / √(capacity / 256) = 0.5 × 16 / √capacity.
  Margins {
    spared: 1.0 - part * sure_part(share),
    lowered: 1.0 - part * sure_part(max(share, capacity / 256)),
  }
}

// One more sample could have gone past this limit. That costs a half with a limit of 1, and falls
// with the square root, since that's how widely the number of samples varies.
fn sure_part(limit: Int) -> F64 {
  proved require limit >= 1

  claim 0.0 <= result <= 1.0

  1.0 - 0.5 / F64(limit).sqrt()
}
