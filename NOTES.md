# Notes

## Open questions
- Should a tracker that was never restored state a lower chance in these two cases, which break
  rule 6? They were found in a sweep of capacities up to 24, and shrink as the capacity grows. Both
  are left as they were, since such a tracker has to keep its answers. A restored one has them too,
  as they don't come from the change of settings.
  - At a rate of 1, for a key that appears only in the newest period, or late in its period. With a
    window of 6, a capacity of 4 and 36 keys a night, the fifth night's are promised 9% too much.
    The worst found at a capacity of 12 was 4%.
  - Below a rate of 1, once every lowered period has expired but a later one that was spared hasn't.
    With a window of 2, a capacity of 1, a rate of 0.2 and nights of 60, 3 and 0 keys, the second
    night's are promised 3.5 times their chance.

## Rules that must always hold
1. Repeating a key within one period never changes the summary.
2. A key's guaranteed count is never above the number of periods of the window in which it appeared.
3. A key that was sampled within the window is followed, and none of its later periods is missed.
4. A key that turns up in more periods ranks above one that was only briefly busy, as far as they
   were counted.
5. The tracker never holds more samples than its capacity.
6. If memory forces the sampling rate down, the report says so. At any capacity, the stated chance of
   detection is no higher than the share really found, on average over many streams.
7. A refused sighting leaves the tracker exactly as it was.
8. However busy other periods are, a period keeps its share of samples, or all of them if it has
   fewer. Keys with the same hash may stand or fall together. Samples that were dropped before its
   share was raised don't come back.
9. Saving and restoring with the same settings, at any moment and any number of times, changes no
   later answer.
10. A restored tracker keeps all of these rules, whatever settings it was given.
11. Damaged bytes are refused, and never half read. No bytes cause a panic, or take time or memory
    out of proportion to their length and the settings.

## Other rules
- A sighting from an earlier period is refused, since counts alone can't tell it from a repeat.
- The caller chooses how old evidence may be, as a window of periods that ends with the current one.
- Neither the current period nor the time before a key was followed is an absence. So a burst on the
  last four nights ranks above a weekly fault that also has four.
- The rate may be lowered once the window's samples take over three quarters of the capacity, and
  never sooner.
- A lowered rate is set just above the last sample that was kept, and not at the first that wasn't.
- A new key gets an estimate like any other, since it can't be told from an old key that was missed.
  The ranking ignores estimates.
- A key's estimate uses the rate from when it would have last appeared before it was followed, going
  by the longest absence that it has come back from. If that rate is 1, it uses the next one below 1,
  and with none before the key was followed, it's 0. Periods with a rate of 1 add nothing to it.
- `sample_count` includes expired samples, which are dropped only when their room is needed.
- Beside its samples, a tracker keeps up to 32 bytes for each period of the window, to remember the
  rates. With a share of 0, a stream that skips periods needs about 16 for each gap.
- With a share of 0, only a period with no samples at all keeps the requested rate.
- Keys that tie on both count and absence come in the order in which the tracker took them in. A key
  keeps its place until all its samples are dropped, even if they expired before it came back.
- The same sightings, hash and settings always give the same report. There's no hidden seed.
- The same calls always give the same saved bytes. Every later version has to read format 1.
- Expired samples are saved too, and count when a restored tracker asks whether its samples fit.
- A thinned period that holds exactly its share loses no sample when room is made, but its rate may
  be moved down to just above the last one. The chance would otherwise be overstated.
- A stretch that began before a change of window or capacity keeps the margin from then throughout.
  Each period in which they changed can take 24 more bytes.
- A save whose keys can't be read as the caller's type is damaged.
