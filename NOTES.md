# Notes

## Open questions
- Does rule 6 cover the periods in a save from before the margins were kept? Such a save doesn't show
  that an emptier tracker was once full, or with a share of 0, an expired rate that a later lowering
  replaced. It gets the margins that it does show, so it may be promised too much for up to a window.
  To be sure, every such save would have to state a lower chance, and with a share of 0, none at all.

## Rules that must always hold
1. Repeating a key within one period never changes the summary, even if it was forgotten in between.
   So such a key only comes back in a later period.
2. A key's guaranteed count is never above the number of periods of the window in which it appeared.
3. A key that was sampled within the window, and hasn't been forgotten since, is followed, and none
   of its later periods is missed.
4. A key that turns up in more periods ranks above one that was only briefly busy, as far as they
   were counted.
5. The tracker never holds more samples than its capacity.
6. If memory forces the sampling rate down, the report says so. The stated chance of detection is no
   higher than the share really found, on average over many streams, whatever the window and with or
   without restoring. Too low is better than too high. The owner has accepted two exceptions, and
   README.md gives figures.
   - At a rate of 1 and a tiny capacity, a key that appears only in the newest period, or late in its
     period.
   - Below a rate of 1, any capacity under 100.
7. A refused sighting leaves the tracker exactly as it was.
8. However busy other periods are, a period keeps its share of samples, or all of them if it has
   fewer. Keys with the same hash may stand or fall together. Samples that were dropped before its
   share was raised don't come back.
9. Saving and restoring with the same settings, at any moment and any number of times, changes no
   later answer.
10. A restored tracker keeps all of these rules, whatever settings it was given.
11. Damaged bytes are refused, and never half read. No bytes cause a panic, or take time or memory
    out of proportion to their length and the settings.
12. Nothing that was seen of a key before it was forgotten counts for it again, even after saving
    and restoring with any settings.
13. Forgetting a key leaves every other key's finding, the rates and the window as they were. If
    the key wasn't being followed, it changes nothing.
14. A tracker that forgets nothing has the answers, the speed and the proofs that it would have if
    there were no forgetting.
15. A program that imports the package can be released, with no extra step.
16. Overlapping runs of README.md's nightly job never lose what a successful run recorded.

## Other rules
- A sighting from an earlier period is refused, since counts alone can't tell it from a repeat.
- The caller chooses how old evidence may be, as a window of periods that ends with the current one.
- Neither the current period nor the time before a key was followed is an absence. So a burst on the
  last four nights ranks above a weekly fault that also has four.
- The rate may be lowered once the window's samples take over three quarters of the capacity, and
  never sooner.
- A lowered rate is set just above the last sample that was kept, and not at the first that wasn't.
- A new key gets an estimate like any other, since it can't be told from an old key that was missed.
  The ranking ignores estimates.
- A key's estimate uses the rate from when it would have last appeared before it was followed, going
  by the longest absence that it has come back from. If that rate is 1, it uses the next one below 1,
  and with none before the key was followed, it's 0. Periods with a rate of 1 add nothing to it.
- `sample_count` includes expired samples, which are dropped only when their room is needed.
- A forgotten key's samples are held, thinned and saved like any others, and count toward the
  capacity and their periods' shares. So forgetting changes no later rate either.
- Beside its samples, a tracker keeps up to 32 bytes for each period of the window, to remember the
  rates. With a share of 0, a stream that skips periods needs about 16 for each gap.
- With a share of 0, only a period with no samples at all keeps the requested rate.
- Keys that tie on both count and absence come in the order in which the tracker took them in. A key
  keeps its place until all its samples are dropped, even if they expired or it was forgotten before
  it came back.
- The same sightings, hash and settings always give the same report. There's no hidden seed.
- In any one version, the same calls always give the same saved bytes. Every later version has to
  read formats 1 and 2.
- A save is only in format 2 if it holds a key that has been forgotten, so that an older version
  refuses just the saves that it would misread.
- Expired samples are saved too, and count when a restored tracker asks whether its samples fit.
- A thinned period that holds exactly its share loses no sample when room is made, but its rate may
  be moved down to just above the last one. The chance would otherwise be overstated.
- A stretch that began before room was made, or the window or capacity changed, keeps the margin from
  then throughout. Each period in which that happened can take 24 more bytes.
- Below a rate of 1, a lowered period never counts for more than it would if it had been spared.
- A save whose keys can't be read as the caller's type is damaged.
