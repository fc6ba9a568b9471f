# What's proved and what's tested
This page gives the detail behind the summary in [README.md](../README.md). Its terms are explained
in the [reference](reference.md).

## What's proved
These hold after any series of calls. The proofs compare the tracker with a full record of what it
was given and what it sampled. The last list says how much still holds after a restore.

A sighting is *forgotten* only if `forget` has since answered yes for its key. Samples *tie* if no
rate can tell them apart, as when two keys in one period have the same hash.

**Counts**
- Repeating a key within one period leaves the whole tracker as it was, whatever came in between,
  even `forget`.
- A reported key's guaranteed count is never above the number of the window's periods in which it
  appeared, and is exactly the number since `followed_since`.
- Its `longest_absence` and `last_seen` are the true ones, and `followed_since` is its first period
  in the window that was sampled at the reported rates and isn't forgotten.

**Which keys are reported**
- Every key with a sampled sighting in the window that isn't forgotten is listed, unless the report
  already has `top` keys that all rank at least as high. No other key is listed, and none twice.
- Findings are in order of guaranteed count, and then of shortest longest absence.
- With a rate of 1, unless the report says that the rate was lowered, each count is the true one for
  the whole window, and only `top` can keep a key out. Both leave out forgotten sightings.

**Forgetting**
- `forget` answers yes exactly when a long enough report would list the key. If it answers no, the
  tracker is left as it was. Either way, a report that's made right after doesn't list the key.
- Every forgotten sighting of a reported key is before its `followed_since`, so none is in its
  guaranteed count or its longest absence.
- The call leaves the window, the samples, the rates, the margins and each other key's finding as
  they were.

**Rates**
- The stretches cover the window with no gap or overlap.
- A stretch's rate is the one that was used: in its periods, the tracker holds a sample of just the
  sightings whose hashes come under that rate.
- `is_rate_lowered` is true exactly when some period of the window was sampled at less than the
  requested rate. The rate that stands for the requested one is within 1e-15 of it.
- A rate is only lowered when the tracker is full, and the window's samples take over three quarters
  of the capacity. It then still holds three quarters, less at most one sample or one group that ties.
- However busy the others are, a period keeps the requested rate unless it has had more samples than
  its share. If it has, it still keeps its share, unless that would split a tie.

**The window and memory**
- The window moves as the reference says. A period is refused as late exactly when it's before the
  current one, and a sighting as too far ahead exactly when it's more than `longest_step` after it.
  Nothing else is refused, and a refusal changes nothing.
- After each call, the tracker holds no more samples than its capacity. It only remembers that a key
  was forgotten while it holds a sample of that key.
- It remembers past rates in at most 3 × `window` entries. The capacity doesn't limit those, so a very
  long window can take far more memory than the samples do.
- No stream makes this package's own code panic, short of overflowing a 64-bit count.

**A restored tracker**
- `save` and then `restore`, with the same hash and settings, succeeds and gives the same tracker,
  unless a key has been counted over 2^62 times. So all of the above carries on.
- Changing a tracker's settings keeps the rules above on counts, on which keys are reported and on
  forgetting, and the reported rates are still the ones that were used. The window moves as the
  reference says.
- If the samples fit in the new capacity, that change drops none and alters no rate. Otherwise it
  lowers rates only as a full tracker does.
- After a change, the rule on shares holds for the smallest share that the tracker has had. And making
  room never takes a period below its current share, unless that share would split a tie.
- Whatever the bytes, a tracker that `restore` returns keeps the rules on the window and memory.

### Where the proofs stop
- **Restoring with other settings is only proved in halves:** reading the save back, and changing a
  tracker's settings. That `restore` does one and then the other, and so keeps your counts and what
  you had it forget, is only tested. So is the round trip with your own `write_key` and `read_key`.
- **Panics are only ruled out in this package's own code,** where `restore` also assumes that a save's
  samples can be counted in 64 bits. The proofs don't cover running out of memory, your functions or
  Stet's libraries. A library decodes the save, so it's only tested that bad bytes can't make it panic.
- The proofs are checked for keys of Int and Text, with this project's hash functions. They suppose
  that the hash function returns, and that Stet's libraries keep their claims.
- They take "sampled" to mean that a number made from the hash and the period is under a threshold.
  That this number looks random, and that the reported rate is exactly that threshold's, are only tested.
- They count samples and rates, and not bytes or the margins that are kept. Scripts check some of the
  memory and speed, as listed below. The other figures were measured by hand.

## What's only tested
- `chance_of_detection` is compared with a plain product of the rates, and measured on thousands of
  keys, and over thousands of trackers with drawn settings, expired floods and changes of settings.
  The rates that it starts from are proved, but not the margins, the arithmetic or that it isn't
  overstated.
- The estimates are compared with a model that keeps every sighting. Their accuracy is measured on
  those same keys, and on faults that keep a schedule of up to a week while the rate falls and recovers.
- That the busier periods get a common rate, and that it's just above the last sample kept, is
  compared with the model.
- The order of keys that tie on both count and absence is compared with the model too, as is the
  estimate of a key that came back after it was forgotten.
- That forgetting a key changes no later rate or other key's later finding, and how long it takes.
- The margins are compared with the model, with and without a change of settings.
- That damaged bytes, another rate and another hash are refused, and in that order. Every cut and
  every one-byte change of a save is tried. So are forged saves, and one in each format that must
  always be read. A tracker that forgets nothing is compared with an older version's bytes.
- That the same calls give the same bytes, and the size and speed of the largest saves.
- That a tracker which is restored with less room gives its memory back. A script measures that.
- That the nightly job loses no successful run's errors when runs overlap, and that it refuses a
  night that's too far ahead.
- That a program which imports the package can be released. Scripts release and run all four
  examples, and a program that makes every call with pairs as keys.

The model also checks each finding, each rate and `sample_count`. It's given repeats, negative
periods, sightings that are late or too far ahead, keys to forget, and restarts with the same or
other settings, and runs at both ends of the Ints.

## What's checked at run time
The ranges of the settings and of a call's arguments, unless the caller's compiler proves them.
