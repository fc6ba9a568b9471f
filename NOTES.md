# Notes

## Open questions
- **Should a sighting from an earlier period be accepted?** The spec is silent. It's refused, and
  changes nothing: counts alone can't tell a late sighting from a repeat, and counting a repeat would
  break the first two rules. So one period number that's wrongly far in the future expires all the
  evidence, and gets every correct number refused after it.
- **How old is "old evidence"?** The caller chooses a window, in periods, that ends with the current one.
- **Does the current period count as an absence?** No. It isn't over, and tonight's fault may still come.

## Rules that must always hold
1. Repeating a key within one period never changes the summary.
2. A key's guaranteed count is never above the number of periods of the window in which it appeared.
3. A key that was sampled within the window is followed, and none of its later periods is missed.
4. A key that turns up in more periods ranks above one that was only briefly busy, as far as they
   were counted.
5. The tracker never holds more samples than its capacity.
6. If memory forces the sampling rate down, the report says so, and doesn't overstate the chance of
   detection.

## Other rules
- The rate may be lowered once the window's samples take over three quarters of the capacity, and
  never sooner.
- A key's estimate uses the rate from when it would have last appeared before it was followed, going
  by the longest absence that it has come back from. Periods with a rate of 1 add nothing to it.
- `sample_count` includes expired samples, which are dropped only when their room is needed.
- Beside its samples, a tracker keeps 16 bytes for at most each period of the window, to remember the
  lowered rates.
- Keys that tie on both count and absence come in the order in which the tracker took them in. A key
  keeps its place until all its samples are dropped, even if they expired before it came back.
- The same sightings, hash and settings always give the same report. There's no hidden seed.
