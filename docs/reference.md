# Reference
This page describes every call and setting. [README.md](../README.md) is the place to start.

## How it works
Each key and period pair is sampled or not by its hash, so being busy within a period is no help.
From a key's first sample in the window, every period in which it appears is counted. When that
sample leaves the window, the count starts from the next one, and a key with none left is dropped.

If the samples outgrow the capacity, the tracker drops the expired ones, and then lowers rates
until three quarters of the capacity is in use. That can shorten a key's count or lose the key. Each
new period starts at the requested rate again. With a rate of 1 that was never lowered, the report
is exact.

A busy period pays for its own crowding. Each period has a *share*, which is half the capacity
divided by `window`, rounded down: 1,666 samples with a window of 30 and the default capacity. A
period with no more samples than that keeps the requested rate, whatever the others bring. The busier
ones are lowered to a common rate, but none is thinned below its share, except that keys with the
same hash stand or fall together.

## Calls
| Call | What it does |
|-|-|
| `Tracker<K>.new(hash, settings)` | `hash` is a named function from a key to a u64. It needn't be well mixed, but different keys should seldom share a hash. If an attacker chooses the keys, use a secret one, such as SipHash. |
| `observe(key, period)` | Records a sighting. A period is any Int, such as a day's number. It fails with `Late` if the period is before the current one, and with `TooFarAhead` if it's more than `longest_step` after it. Either gives `period` and `current`, and changes nothing. |
| `advance(period)` | Moves to a period without a sighting, so that evidence expires. It fails with `Late` in the same way, but never for going too far. |
| `forget(key)` | Takes the key out of the report, and returns whether it was being followed, so that a long enough report would have listed it. If it wasn't, nothing changes. It never fails, and leaves the window, the rates and the other findings as they were. |
| `report(top)` | Reports up to `top` keys, by guaranteed count and then by shortest longest absence. |

## Settings
| Setting | Meaning |
|-|-|
| `window` | How many periods a report covers, ending with the current one. At least 1. It never reaches back before the first period that the tracker was given. |
| `capacity` | The most samples to hold, 100,000 by default. At least 1. To be sure that the rate isn't lowered, give it 4/3 of the samples in a window. Allow about 300 bytes for each, plus what its key owns. `tracker.sample_count` says how many are held. |
| `rate` | The share of pairs to sample while there's room: above 0 and at most 1, which is the default. |
| `longest_step` | The most periods by which a sighting may be ahead of the current one: 0 or more, or none, which is the default, for no limit. The first period of all may be anything. |

## Reports
| In a finding | Meaning |
|-|-|
| `key`, `guaranteed` | The key appeared in at least this many of the window's periods. |
| `followed_since`, `last_seen` | Its first sampled period in the window since it was last forgotten, from which the count is exact, and its latest period. |
| `estimated_missed` | About how many periods it appeared in before it was followed. That's what it would have had at its own pace, up to the (1 - rate) / rate that sampling misses on average. It's 0 for a key that was counted once. It leans low for a key that was there all along, but at a low rate it can be far too high for a new key, which looks the same. |
| `estimated_total()` | `guaranteed` plus `estimated_missed`. |
| `longest_absence` | The most finished periods in a row without it since it was followed, including those since it was last seen. |

The time before a key was followed isn't an absence. So a burst on the last four nights ranks above a
weekly fault that also has four.

| In a report | Meaning |
|-|-|
| `findings`, `periods` | The keys, and the window, which is none until the first period. |
| `is_rate_lowered` | Whether memory forced the rate down anywhere in the window. |
| `stretches` | The rate at which each run of periods was sampled, oldest first. Rates may fall as well as rise. Each has a `margin`, the part of its rate that the chance of detection doesn't count on. |
| `chance_of_detection(n)` | The chance that a key which appeared in n periods is being followed, if those had the lowest rates. Such a key may still rank below `top`. It supposes that the hashes look random. On average over many streams it's no higher than the share that's found, and with a small capacity or share it runs low, as below. The limits of that promise are also below. |

## The chance of detection
### How low it runs
For a key in every period of an evenly busy stream, the stated chance was lower than the share found
by up to about this much of that share. bench/chances.stet measured it, with windows from 1 to 1,000
and up to 30 times as many keys as the capacity.

| Capacity | 1 | 4 | 10 | 20 | 100 | 1,000 | 100,000 |
|-|-|-|-|-|-|-|-|
| `rate` is 1, any `window` | 35% | 17% | 9% | 5% | 1% | 1% | 1% |
| `rate` is below 1, `window` up to 30 | 75% | 65% | 60% | 60% | 55% | 15% | 2% |
| `rate` is below 1, `window` of 365 | 75% | 60% | 45% | 40% | 25% | 50% | 3% |
| `rate` is below 1, `window` of 1,000 | 75% | 60% | 45% | 40% | 25% | 25% | 4% |

The worst window is one that makes the share 1. The chance can then be about half of what's found at
any capacity, as with a window of 50,000 and the default. After a flood with a share of 0, it can be
far lower still.

### Margins
Below a `rate` of 1, a period can owe its rate to the keys that it missed, so the chance only counts
on part of it. The rest is the period's *margin*. Nothing is taken off until the tracker has been
three quarters full.
- From then, the margin is 0.5 / √capacity, which is 0.16% by default. A period keeps that even if
  room is made and the tracker is emptier.
- Once a rate was lowered, 0.5 / √share comes off as well, which is 1.2% by default with a window of
  30, and a half with a share of 1. For a lowered period, that's no more than about 8 / √capacity.
  With a share of 0, every period counts for the lowest rate instead.
- That lasts until the periods that were in the window with the lowered one have expired, which is
  a window longer than the report says that the rate was lowered. With a share of 0, if rates are
  lowered again meanwhile, it can last for one more.

### When it can be overstated
The promise has these exceptions, whether or not the tracker was restored.
- **At a `rate` of 1 and a tiny capacity,** for a key that appears only in the newest period, or late
  in its period. With a window of 6, a capacity of 4 and 36 keys a night, the fifth night's are
  promised 9% too much. The worst found at a capacity of 12 was 4%, and none was at 100 or 1,000.
- **Below a `rate` of 1, at a capacity under 100,** there's no promise. No overstatement was found
  there, beyond the noise of measuring, which was about 1%. The search tried 55,000 kinds of stream,
  with capacities from 1 to 99, and with floods, late keys and changes of settings. Those that came
  nearest were run at least 30,000 times each.

Nor does it cover the periods in a save from before the margins were kept. Such a save gets the
margins above as far as it shows what they should be. It doesn't show that an emptier tracker was
once full, or with a share of 0, an expired rate that a later lowering replaced. So its own periods
may still be promised too much, until they expire.

## Saving and restoring
| Call | What it does |
|-|-|
| `save()` | Returns the tracker's state as bytes, at any moment, and leaves it unchanged. The key has to be a whole number, a Text or any other type that `is Bytes`. The same calls always give the same bytes. |
| `Tracker<K>.restore(saved, hash, settings)` | Carries on from those bytes, or fails with a `RestoreError`. With the same settings, every later answer is what it would have been without the stop. |
| `save_with(write_key)` | Saves keys of any type. `write_key` returns a key's bytes. |
| `Tracker<K>.restore_with(saved, hash, settings, read_key)` | Restores those. `read_key` turns the bytes into the key again, or returns none if they aren't one. |

**A save holds the keys unencrypted,** along with their hashes, so keep it as private as the logs.

A save takes about 30 bytes for each sample, or up to 70 with very large period numbers, plus the
keys. With 100,000 Int keys in one period that's 3 MB, and saving and restoring each took under 30 ms.

It also holds the rates that the tracker remembers, and the gaps between the periods that had samples.
The window limits those, but the capacity doesn't, so they can be most of a save. With a window of
1,000,000, a capacity of 100 and a new key in every other period, a save of 98 samples takes 3.9 MB.

The settings may differ from the saved ones, and a forgotten key stays forgotten with any of them:

| Change | What happens |
|-|-|
| A shorter `window` | Its oldest periods expire at once, and never come back. |
| A longer `window` | It starts where the saved one did, and grows as periods pass. |
| `capacity` | If `sample_count` fits in it, no sample is dropped and no rate changes, not even the current period's. Otherwise the tracker makes room at once, as a full one does. It only keeps the memory that the new capacity allows, though restoring needs room for the whole save while it runs. |
| The share | It follows the new settings. A period that was thinned below its new share gets nothing back, and loses no more unless it outgrows that share. |
| `longest_step` | The new one, or none, applies from the next sighting. |
| `rate` | It can't change. |

When the window or the capacity changes, the periods that are in the window keep at least the
margins that they had, until they expire. If either shrinks while a rate is lowered, those that are
lowered get a margin of at least 0.5 / √capacity, even at a `rate` of 1.

| `RestoreError` | Meaning |
|-|-|
| `:unknown_format(number)` | The save is in a format that this version doesn't know. This one reads formats 1 and 2. It writes 2 only if the tracker holds a key that has been forgotten, and a version without `forget` refuses that. |
| `:damaged` | The bytes are empty, cut short, added to, altered or not a save, or their keys can't be read. |
| `:different_rate(rates)` | `rates.saved` isn't `rates.requested`. |
| `:different_hash` | The hash function gives another answer for some saved key. If yours has a secret, keep that from one run to the next. |

If several apply, it's the first. Each can be shown to a person, as in `"{e}"`. The checks have two
limits:
- **A careful forgery may be accepted,** since damage is found by a CRC-64, which anyone can work
  out. Its reports may then be false. But no bytes cause a panic, or take time or memory out of
  proportion to their length and the settings, so long as your `hash` and `read_key` don't.
- **Any hash function is accepted if no key was saved,** as is one that only differs for other keys.

## Speed
A sighting takes constant time on average, and a report looks at every followed key and stretch. With
Int keys and the default capacity, bench/main.stet measured under 100 ns a sighting and about 5 ms a
report. A sighting took 200 to 300 ns with a share of 1, and a report of a million stretches 100 ms.
Forgetting takes constant time on average too, and 100,000 Int keys took about 5 ms.
