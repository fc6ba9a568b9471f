# Notes

## Rules that must always hold
1. Repeating a key within one period never changes the summary, even if it was forgotten in between.
   So such a key only comes back in a later period.
2. A key's guaranteed count is never above the number of periods of the window in which it appeared.
3. A key that was sampled within the window, and hasn't been forgotten since, is followed, and none
   of its later periods is missed.
4. A key that turns up in more periods ranks above one that was only briefly busy, as far as they
   were counted.
5. The tracker never holds more samples than its capacity.
6. If memory forces the sampling rate down, the report says so. The stated chance of detection is no
   higher than the share really found, on average over many streams, whatever the window. Too low is
   better than too high. The owner has accepted three exceptions, which README.md describes.
   - At a rate of 1 and a tiny capacity, a key that appears only in the newest period, or late in its
     period.
   - Below a rate of 1, any capacity under 100.
   - The periods in a save from before the margins were kept.
7. A refused sighting leaves the tracker exactly as it was.
8. However busy other periods are, a period keeps its share of samples, or all of them if it has
   fewer. Keys with the same hash may stand or fall together. Samples that were dropped before its
   share was raised don't come back.
9. A restored tracker keeps all of these rules, whatever settings it was given. With the same
   settings, saving and restoring at any moment and any number of times changes no later answer.
10. Damaged bytes are refused, and never half read. No bytes cause a panic, or take time or memory
    out of proportion to their length and the settings.
11. Nothing that was seen of a key before it was forgotten counts for it again. Forgetting it leaves
    every other key's finding, the rates and the window as they were, and if it wasn't being
    followed, changes nothing.
12. A program that imports the package can be released, with no extra step.
13. Overlapping runs of the example nightly job never lose what a successful run recorded.

## Other rules
- The same sightings, hash and settings always give the same report. There's no hidden seed.
- Keys that tie on both count and absence come in the order in which the tracker took them in. A key
  keeps its place until all its samples are dropped, even if they expired or it was forgotten before
  it came back.
- A key's estimate uses the rate from when it would have last appeared before it was followed, going
  by the longest absence that it has come back from. If that rate is 1, it uses the next one below 1,
  and with none before the key was followed, it's 0. Periods with a rate of 1 add nothing to it.
- Expired samples are dropped only when their room is needed. Until then they count toward
  `sample_count`, are saved, and count when a restored tracker asks whether its samples fit.
- A lowered rate is set just above the last sample that was kept, and not at the first that wasn't.
  So a thinned period that holds exactly its share may have its rate moved down without losing a
  sample. The chance would otherwise be overstated.
- With a share of 0, only a period with no samples at all keeps the requested rate.
- A stretch that began before room was made, or the window or capacity changed, keeps the margin from
  then throughout.
- Below a rate of 1, a lowered period never counts for more than it would if it had been spared.
- Beside its samples, a tracker keeps up to 32 bytes for each period of the window, to remember the
  rates, and 24 more for each in which it kept a margin. With a share of 0, a stream that skips
  periods needs about 16 for each gap.
- Every later version has to read save formats 1 and 2.
