# quiet

A Stet package that finds keys which turn up in many separate periods, however rarely within each,
and tells them apart from keys that were briefly very busy. A fault that occurs once every night
never makes a list of the most frequent errors, but it comes first here.

Add it to a program with `stet add PATH/TO/quiet local/quiet`.

```stet
import local/quiet { Settings, Tracker }
import xxh

fn hash_error(error: Str) -> u64 { xxh.xxh64(error) }

fn main() {
  var tracker = Tracker<Text>.new(hash_error, Settings { window: 30 })
  for _ in 0..10_000 { tracker.observe("connection refused", 1) }
  for night in 1..=20 { tracker.observe("backup failed", night) }

  report = tracker.report(10)
  for finding in report.findings {
    Console.print("{finding.key}: at least {finding.guaranteed} of the nights")
  }

  if report.is_rate_lowered {
    Console.print("Chance of finding a key seen on 10 nights: {report.chance_of_detection(10)}")
  }
}
```

That prints `backup failed: at least 20 of the nights`, and then 1 for the other key.
demo/main.stet is a longer example, in which memory runs short.

### Guarding against a corrupt date
One sighting that's dated far in the future expires all the evidence, and makes every correct date
late. Set `longest_step` to have it refused. Call `advance` with a date that you trust, such as your
own clock's, so that the tracker starts in the right place and moves on after a real silence.

```stet
import local/quiet { Late, Settings, TooFarAhead, Tracker }
import xxh

fn hash_error(error: Str) -> u64 { xxh.xxh64(error) }

fn main() {
  var tracker = Tracker<Text>.new(hash_error, Settings { window: 30, longest_step: 7 })
  tracker.advance(29)
  for night in [30, 30_000, 31] {
    tracker.observe("backup failed", night) catch e {
      match e {
        TooFarAhead(jump) => Console.print("Skipped night {jump.period}, as it's only {jump.current}")
        Late(late) => Console.print("Night {late.period} is over")
      }
    }
  }
}
```

That prints `Skipped night 30000, as it's only 30`, and counts the other two nights.

### Forgetting a fault that has been mended
A mended fault would stay near the top until its nights expired. `forget` takes it out at once, and
if the mend fails, it's counted afresh.

```stet
import local/quiet { Settings, Tracker }
import xxh

fn hash_error(error: Str) -> u64 { xxh.xxh64(error) }

fn main() {
  var tracker = Tracker<Text>.new(hash_error, Settings { window: 30 })
  for night in 1..=20 { tracker.observe("backup failed", night) }
  if not tracker.forget("backup failed") { Console.print("That fault wasn't being followed") }

  for night in [24, 27] { tracker.observe("backup failed", night) }
  for finding in tracker.report(10).findings {
    Console.print("{finding.key}: {finding.guaranteed} nights since {finding.followed_since}")
  }
}
```

That prints `backup failed: 2 nights since 24`.
- **A repeat is still a repeat.** A key that was already seen in the current period can't come back
  until the next one, so replaying that period's log doesn't undo the forgetting.
- **It frees no memory, and erases nothing.** The key and its samples stay in the tracker and in its
  saves until they'd have been dropped anyway, along with a second copy of the key in memory. They
  count toward `sample_count`, the capacity and their periods' shares.
- **A key that comes back is estimated like any new key.** So below a rate of 1, `estimated_missed`
  may guess at periods from before it was forgotten. For its `chance_of_detection`, count only the
  periods since.

### A nightly job
`save` gives a tracker's state as bytes, and `restore` carries on from them. This job is given
a file to keep them in and the night's number, and reads one error from each line of its input.

```stet file=nightly.stet
import io
import local/quiet { Settings, Tracker }
import xxh

const settings = Settings { window: 30 }

type Refusal = overlap | too_far(Int, Int)

Refusal is Shown {
  fn text(self) -> Text {
    match self {
      :overlap => "another run saved meanwhile, so this one saved nothing. Run it again"
      :too_far(night, last) => "night {night} would expire all that was saved up to night {last}"
    }
  }
}

fn hash_error(error: Str) -> u64 { xxh.xxh64(error) }

// Only a missing file starts afresh. Any other failure stops the job, and leaves the file alone.
fn read_save(path: Path) -> List<u8>? {
  if not io.exists(path) { return none }
  io.read(path)
}

fn load(saved: [u8]?) -> Tracker<Text> {
  bytes = saved else return Tracker<Text>.new(hash_error, settings)
  Tracker<Text>.restore(bytes, hash_error, settings)
}

fn usage() -> u8 {
  Log.line("usage: nightly FILE NIGHT < errors.log")
  2
}

fn main() -> u8 {
  [file, number] = Env.args() else return usage()
  night = number.to_int() else return usage()
  path: Path = "{file}"
  saved = read_save(path)
  var tracker = load(saved)
  if tracker.report(0).periods?.last is some(last) and i128(night) - last >= settings.window {
    fail Refusal.too_far(night, last)
  }

  tracker.advance(night)  // Evidence expires on a night with no errors too.
  io.each_stdin_line(line => tracker.observe(line.utf8_lossy(), night))

  // Updates take turns, so no run can save between this test and this save. It writes another file
  // and renames it, so a crash leaves the old save or the new one.
  io.update_private(path, latest => {
    if latest != saved { fail Refusal.overlap }
    tracker.save()
  })

  report = tracker.report(10)
  for finding in report.findings {
    Console.print("{finding.key}: at least {finding.guaranteed} of the nights")
  }

  if report.is_rate_lowered { Console.print("The rate was lowered. Try a larger capacity.") }
  0
}
```

After `echo "backup failed" | nightly errors.quiet 1` and the same for night 2, it prints
`backup failed: at least 2 of the nights`. Giving the latest night again changes nothing, so it's
safe to retry after a crash. Take the night from a clock that you trust, as in
`$(($(date +%s) / 86400))`. If your package.stet has `limits`, add `may edit $1` to them.
- **If runs overlap,** the first to save succeeds. Another that started from the same save fails with
  a message and saves nothing, so keep its log and run it again.
- **A night that's 30 or more after the saved one is refused,** since nothing would be left in the
  window. After a real silence of that length, remove the save. A smaller mistake isn't caught: it
  expires the oldest nights early, and the nights that it skipped are then refused as over.

## How it works
Each key and period pair is sampled or not by its hash, so being busy within a period is no help.
From a key's first sample in the window, every period in which it appears is counted. When that
sample leaves the window, the count starts from the next one, and a key with none left is dropped.

If the samples outgrow the capacity, the tracker drops the expired ones, and then lowers rates
until three quarters of the capacity is in use. That can shorten a key's count or lose the key. Each
new period starts at the requested rate again. With a rate of 1 that was never lowered, the report
is exact.

A busy period pays for its own crowding. Each period has a *share*, which is half the capacity
divided by `window`, rounded down: 1,666 samples with a window of 30 and the default capacity. A
period with no more samples than that keeps the requested rate, whatever the others bring. The busier
ones are lowered to a common rate, but none is thinned below its share, except that keys with the
same hash stand or fall together.

## Calls
| Call | What it does |
|-|-|
| `Tracker<K>.new(hash, settings)` | `hash` is a named function from a key to a u64. It needn't be well mixed, but different keys should seldom share a hash. If an attacker chooses the keys, use a secret one, such as SipHash. |
| `observe(key, period)` | Records a sighting. A period is any Int, such as a day's number. It fails with `Late` if the period is before the current one, and with `TooFarAhead` if it's more than `longest_step` after it. Either gives `period` and `current`, and changes nothing. |
| `advance(period)` | Moves to a period without a sighting, so that evidence expires. It fails with `Late` in the same way, but never for going too far. |
| `forget(key)` | Takes the key out of the report, and returns whether it was being followed, so that a long enough report would have listed it. If it wasn't, nothing changes. It never fails, and leaves the window, the rates and the other findings as they were. |
| `report(top)` | Reports up to `top` keys, by guaranteed count and then by shortest longest absence. |

| Setting | Meaning |
|-|-|
| `window` | How many periods a report covers, ending with the current one. At least 1. It never reaches back before the first period that the tracker was given. |
| `capacity` | The most samples to hold, 100,000 by default. At least 1. To be sure that the rate isn't lowered, give it 4/3 of the samples in a window. Allow about 300 bytes for each, plus what its key owns. `tracker.sample_count` says how many are held. |
| `rate` | The share of pairs to sample while there's room: above 0 and at most 1, which is the default. |
| `longest_step` | The most periods by which a sighting may be ahead of the current one: 0 or more, or none, which is the default, for no limit. The first period of all may be anything. |

| In a finding | Meaning |
|-|-|
| `key`, `guaranteed` | The key appeared in at least this many of the window's periods. |
| `followed_since`, `last_seen` | Its first sampled period in the window since it was last forgotten, from which the count is exact, and its latest period. |
| `estimated_missed` | About how many periods it appeared in before it was followed. That's what it would have had at its own pace, up to the (1 - rate) / rate that sampling misses on average. It's 0 for a key that was counted once. It leans low for a key that was there all along, but at a low rate it can be far too high for a new key, which looks the same. |
| `estimated_total()` | `guaranteed` plus `estimated_missed`. |
| `longest_absence` | The most finished periods in a row without it since it was followed, including those since it was last seen. |

| In a report | Meaning |
|-|-|
| `findings`, `periods` | The keys, and the window, which is none until the first period. |
| `is_rate_lowered` | Whether memory forced the rate down anywhere in the window. |
| `stretches` | The rate at which each run of periods was sampled, oldest first. Rates may fall as well as rise. Each has a `margin`, the part of its rate that the chance of detection doesn't count on. |
| `chance_of_detection(n)` | The chance that a key which appeared in n periods is being followed, if those had the lowest rates. Such a key may still rank below `top`. It supposes that the hashes look random. On average over many streams it's no higher than the share that's found, and with a small capacity or share it runs low, as below. The limits of that promise are also below. |

For a key in every period of an evenly busy stream, the stated chance was lower than the share found
by up to about this much of that share. bench/chances.stet measured it, with windows from 1 to 1,000
and up to 30 times as many keys as the capacity.

| Capacity | 1 | 4 | 10 | 20 | 100 | 1,000 | 100,000 |
|-|-|-|-|-|-|-|-|
| `rate` is 1, any `window` | 35% | 17% | 9% | 5% | 1% | 1% | 1% |
| `rate` is below 1, `window` up to 30 | 75% | 65% | 60% | 60% | 55% | 15% | 2% |
| `rate` is below 1, `window` of 365 | 75% | 60% | 45% | 40% | 25% | 50% | 3% |
| `rate` is below 1, `window` of 1,000 | 75% | 60% | 45% | 40% | 25% | 25% | 4% |

The worst window is one that makes the share 1. The chance can then be about half of what's found at
any capacity, as with a window of 50,000 and the default. After a flood with a share of 0, it can be
far lower still.

Below a `rate` of 1, a period can owe its rate to the keys that it missed, so the chance only counts
on part of it. Nothing is taken off until the tracker has been three quarters full.
- From then, the margin is 0.5 / √capacity, which is 0.16% by default. A period keeps that even if
  room is made and the tracker is emptier.
- Once a rate was lowered, 0.5 / √share comes off as well, which is 1.2% by default with a window of
  30, and a half with a share of 1. For a lowered period, that's no more than about 8 / √capacity.
  With a share of 0, every period counts for the lowest rate instead.
- That lasts until the periods that were in the window with the lowered one have expired, which is
  a window longer than the report says that the rate was lowered. With a share of 0, if rates are
  lowered again meanwhile, it can last for one more.

**The chance can be overstated in these cases,** whether or not the tracker was restored.
- **At a `rate` of 1 and a tiny capacity,** for a key that appears only in the newest period, or late
  in its period. With a window of 6, a capacity of 4 and 36 keys a night, the fifth night's are
  promised 9% too much. The worst found at a capacity of 12 was 4%, and none was at 100 or 1,000.
- **Below a `rate` of 1, at a capacity under 100,** where there's no promise. The worst found was
  no excess beyond the noise of measuring, which was about 1%. That's from 55,000 kinds of stream with
  capacities from 1 to 99, and with floods, late keys and changes of settings. The nearest were run at
  least 30,000 times each.

A save from a version with smaller margins gets the ones above as far as it shows what they should
be. It doesn't show that an emptier tracker was once full, or with a share of 0, an expired rate that
a later lowering replaced. So its own periods may still be promised too much, until they expire.

A sighting takes constant time on average, and a report looks at every followed key and stretch. With
Int keys and the default capacity, bench/main.stet measured under 100 ns a sighting and about 5 ms a
report. A sighting took 200 to 300 ns with a share of 1, and a report of a million stretches 100 ms.
Forgetting takes constant time on average too, and 100,000 Int keys took about 5 ms.

## Saving and restoring
| Call | What it does |
|-|-|
| `save()` | Returns the tracker's state as bytes, at any moment, and leaves it unchanged. The key has to be a whole number, a Text or any other type that `is Bytes`. The same calls always give the same bytes. |
| `Tracker<K>.restore(saved, hash, settings)` | Carries on from those bytes, or fails with a `RestoreError`. With the same settings, every later answer is what it would have been without the stop. |
| `save_with(write_key)` | Saves keys of any type. `write_key` returns a key's bytes. |
| `Tracker<K>.restore_with(saved, hash, settings, read_key)` | Restores those. `read_key` turns the bytes into the key again, or returns none if they aren't one. |

**A save holds the keys unencrypted,** along with their hashes, so keep it as private as the logs.
It takes about 30 bytes for each sample, or up to 70 with very large period numbers, plus the keys.
With 100,000 Int keys in one period that's 3 MB, and saving and restoring each took under 30 ms.

The settings may differ from the saved ones, and a forgotten key stays forgotten with any of them:

| Change | What happens |
|-|-|
| A shorter `window` | Its oldest periods expire at once, and never come back. |
| A longer `window` | It starts where the saved one did, and grows as periods pass. |
| `capacity` | If `sample_count` fits in it, no sample is dropped and no rate changes, not even the current period's. Otherwise the tracker makes room at once, as a full one does. It only keeps the memory that the new capacity allows, though restoring needs room for the whole save while it runs. |
| The share | It follows the new settings. A period that was thinned below its new share gets nothing back, and loses no more unless it outgrows that share. |
| `longest_step` | The new one, or none, applies from the next sighting. |
| `rate` | It can't change. |

When the window or the capacity changes, the periods that are in the window keep at least the
margins that they had, until they expire. If either shrinks while a rate is lowered, those that are
lowered get a margin of at least 0.5 / √capacity, even at a `rate` of 1.

| `RestoreError` | Meaning |
|-|-|
| `:unknown_format(number)` | The save is marked with a format that this version doesn't know. This one reads formats 1 and 2. It writes 2 only if the tracker holds a key that has been forgotten, and a version without `forget` refuses that. |
| `:damaged` | The bytes are empty, cut short, added to, altered or not a save, or their keys can't be read. |
| `:different_rate(rates)` | `rates.saved` isn't `rates.requested`. |
| `:different_hash` | The hash function gives another answer for some saved key. If yours has a secret, keep that from one run to the next. |

If several apply, it's the first. Each can be shown to a person, as in `"{e}"`. The checks have two
limits:
- **A careful forgery may be accepted,** since damage is found by a CRC-64, which anyone can work
  out. Its reports may then be false. But no bytes cause a panic, or take time or memory out of
  proportion to their length and the settings, so long as your `hash` and `read_key` don't.
- **Any hash function is accepted if no key was saved,** as is one that only differs for other keys.

## What's proved
These hold after any series of calls. The proofs compare the tracker with a full record of what it
was given and what it sampled. The last list says how much still holds after a restore.

A sighting is *forgotten* only if `forget` has since answered yes for its key. Samples *tie* if no
rate can tell them apart, as when two keys in one period have the same hash.

**Counts**
- Repeating a key within one period leaves the whole tracker as it was, whatever came in between,
  even `forget`.
- A reported key's guaranteed count is never above the number of the window's periods in which it
  appeared, and is exactly the number since `followed_since`.
- Its `longest_absence` and `last_seen` are the true ones, and `followed_since` is its first period
  in the window that was sampled at the reported rates and isn't forgotten.

**Which keys are reported**
- Every key with a sampled sighting in the window that isn't forgotten is listed, unless the report
  already has `top` keys that all rank at least as high. No other key is listed, and none twice.
- Findings are in order of guaranteed count, and then of shortest longest absence.
- With a rate of 1, unless the report says that the rate was lowered, each count is the true one for
  the whole window, and only `top` can keep a key out. Both leave out forgotten sightings.

**Forgetting**
- `forget` answers yes exactly when a long enough report would list the key. If it answers no, the
  tracker is left as it was. Either way, a report that's made right after doesn't list the key.
- Every forgotten sighting of a reported key is before its `followed_since`, so none is in its
  guaranteed count or its longest absence.
- The call leaves the window, the samples, the rates, the margins and each other key's finding as
  they were.

**Rates**
- The stretches cover the window with no gap or overlap.
- A stretch's rate is the one that was used: in its periods, the tracker holds a sample of just the
  sightings whose hashes come under that rate.
- `is_rate_lowered` is true exactly when some period of the window was sampled at less than the
  requested rate. The rate that stands for the requested one is within 1e-15 of it.
- A rate is only lowered when the tracker is full, and the window's samples take over three quarters
  of the capacity. It then still holds three quarters, less at most one sample or one group that ties.
- However busy the others are, a period keeps the requested rate unless it has had more samples than
  its share. If it has, it still keeps its share, unless that would split a tie.

**The window and memory**
- The window moves as described. A period is refused as late exactly when it's before the current
  one, and a sighting as too far ahead exactly when it's more than `longest_step` after it. Nothing
  else is refused, and a refusal changes nothing.
- After each call, the tracker holds no more samples than its capacity. It only remembers that a key
  was forgotten while it holds a sample of that key.
- It remembers past rates in at most 3 × `window` entries. The capacity doesn't limit those, so a very
  long window can take far more memory than the samples do.
- No stream makes this package's own code panic, short of overflowing a 64-bit count.

**A restored tracker**
- `save` and then `restore`, with the same hash and settings, succeeds and gives the same tracker,
  unless a key has been counted over 2^62 times. So all of the above carries on.
- Changing a tracker's settings keeps the rules above on counts, on which keys are reported and on
  forgetting, and the reported rates are still the ones that were used. The window moves as described.
- If the samples fit in the new capacity, that change drops none and alters no rate. Otherwise it
  lowers rates only as a full tracker does.
- After a change, the rule on shares holds for the smallest share that the tracker has had. And making
  room never takes a period below its current share, unless that share would split a tie.
- Whatever the bytes, a tracker that `restore` returns keeps the rules on the window and memory.

### Where the proofs stop
- **Restoring with other settings is only proved in halves:** reading the save back, and changing a
  tracker's settings. That `restore` does one and then the other, and so keeps your counts and what
  you had it forget, is only tested. So is the round trip with your own `write_key` and `read_key`.
- **Panics are only ruled out in this package's own code,** where `restore` also assumes that a save's
  samples can be counted in 64 bits. The proofs don't cover running out of memory, your functions or
  Stet's libraries. A library decodes the save, so it's only tested that bad bytes can't make it panic.
- The proofs are checked for keys of Int and Text, with this project's hash functions. They suppose
  that the hash function returns, and that Stet's libraries keep their claims.
- They take "sampled" to mean that a number made from the hash and the period is under a threshold.
  That this number looks random, and that the reported rate is exactly that threshold's, are only tested.
- They count samples and rates, and not bytes or the margins that are kept. Memory and
  speed were measured by hand.

## What's only tested
- `chance_of_detection` is compared with a plain product of the rates, and measured on thousands of
  keys, and over thousands of trackers with drawn settings, expired floods and changes of settings.
  The rates that it starts from are proved, but not the margins, the arithmetic or that it isn't
  overstated.
- The estimates are compared with a model that keeps every sighting. Their accuracy is measured on
  those same keys, and on faults that keep a schedule of up to a week while the rate falls and recovers.
- That the busier periods get a common rate, and that it's just above the last sample kept, is
  compared with the model.
- The order of keys that tie on both count and absence is compared with the model too, as is the
  estimate of a key that came back after it was forgotten.
- That forgetting a key changes no later rate or other key's later finding, and how long it takes.
- The margins are compared with the model, with and without a change of settings.
- That damaged bytes, another rate and another hash are refused, and in that order. Every cut and
  every one-byte change of a save is tried. So are forged saves, and one in each format that must
  always be read. A tracker that forgets nothing is compared with an older version's bytes.
- That the same calls give the same bytes, and the size and speed of the largest saves.
- That a tracker which is restored with less room gives its memory back.
- That the nightly job loses no successful run's errors when runs overlap, and that it refuses a
  night that's too far ahead.
- That a program which imports the package can be released. Scripts release and run each example
  above, and a program that makes every call with pairs as keys.

The model also checks each finding, each rate and `sample_count`. It's given repeats, negative
periods, sightings that are late or too far ahead, keys to forget, and restarts with the same or
other settings, and runs at both ends of the Ints.

## What's checked at run time
The ranges of the settings and of a call's arguments, unless the caller's compiler proves them.
