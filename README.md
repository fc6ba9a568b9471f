# quiet

A Stet package that finds keys which turn up in many separate periods, however rarely within each,
and tells them apart from keys that were briefly very busy. A fault that occurs once every night
never makes a list of the most frequent errors, but it comes first here.

Add it to a program with `stet add PATH/TO/quiet local/quiet`.

```stet
import local/quiet { Settings, Tracker }
import xxh

fn hash_error(error: Str) -> u64 { xxh.xxh64(error) }

fn main() {
  var tracker = Tracker<Text>.new(hash_error, Settings { window: 30 })
  for _ in 0..10_000 { tracker.observe("connection refused", 1) }
  for night in 1..=20 { tracker.observe("backup failed", night) }

  report = tracker.report(10)
  for finding in report.findings {
    Console.print("{finding.key}: at least {finding.guaranteed} of the nights")
  }

  if report.is_rate_lowered {
    Console.print("Chance of finding a key seen on 10 nights: {report.chance_of_detection(10)}")
  }
}
```

That prints `backup failed: at least 20 of the nights`, and then 1 for the other key.
demo/main.stet is a longer example, in which memory runs short.

### Guarding against a corrupt date
One sighting that's dated far in the future expires all the evidence, and makes every correct date
late. Set `longest_step` to have it refused. Call `advance` with a date that you trust, such as your
own clock's, so that the tracker starts in the right place and moves on after a real silence.

```stet
import local/quiet { Late, Settings, TooFarAhead, Tracker }
import xxh

fn hash_error(error: Str) -> u64 { xxh.xxh64(error) }

fn main() {
  var tracker = Tracker<Text>.new(hash_error, Settings { window: 30, longest_step: 7 })
  tracker.advance(29)
  for night in [30, 30_000, 31] {
    tracker.observe("backup failed", night) catch e {
      match e {
        TooFarAhead(jump) => Console.print("Skipped night {jump.period}, as it's only {jump.current}")
        Late(late) => Console.print("Night {late.period} is over")
      }
    }
  }
}
```

That prints `Skipped night 30000, as it's only 30`, and counts the other two nights.

## How it works
Each key and period pair is sampled or not by its hash, so being busy within a period is no help.
From a key's first sample in the window, every period in which it appears is counted. When that
sample leaves the window, the count starts from the next one, and a key with none left is forgotten.

If the samples outgrow the capacity, the tracker drops the expired ones, and then lowers rates
until three quarters of the capacity is in use. That can shorten a key's count or lose the key. Each
new period starts at the requested rate again. With a rate of 1 that was never lowered, the report
is exact.

A busy period pays for its own crowding. Each period has a *share*, which is half the capacity
divided by `window`, rounded down: 1,666 samples with a window of 30 and the default capacity. A
period with no more samples than that keeps the requested rate, whatever the others bring. The busier
ones are lowered to a common rate, but none is thinned below its share, except that keys with the
same hash stand or fall together.

## Calls
| Call | What it does |
|-|-|
| `Tracker<K>.new(hash, settings)` | `hash` is a named function from a key to a u64. It needn't be well mixed, but different keys should seldom share a hash. If an attacker chooses the keys, use a secret one, such as SipHash. |
| `observe(key, period)` | Records a sighting. A period is any Int, such as a day's number. It fails with `Late` if the period is before the current one, and with `TooFarAhead` if it's more than `longest_step` after it. Either gives `period` and `current`, and changes nothing. |
| `advance(period)` | Moves to a period without a sighting, so that evidence expires. It fails with `Late` in the same way, but never for going too far. |
| `report(top)` | Reports up to `top` keys, by guaranteed count and then by shortest longest absence. |

| Setting | Meaning |
|-|-|
| `window` | How many periods a report covers, ending with the current one. At least 1. It never reaches back before the first period that the tracker was given. |
| `capacity` | The most samples to hold, 100,000 by default. At least 1. To be sure that the rate isn't lowered, give it 4/3 of the samples in a window. Allow about 300 bytes for each, plus what its key owns. `tracker.sample_count` says how many are held. |
| `rate` | The share of pairs to sample while there's room: above 0 and at most 1, which is the default. |
| `longest_step` | The most periods by which a sighting may be ahead of the current one: 0 or more, or none, which is the default, for no limit. The first period of all may be anything. |

| In a finding | Meaning |
|-|-|
| `key`, `guaranteed` | The key appeared in at least this many of the window's periods. |
| `followed_since`, `last_seen` | Its first sampled period in the window, from which the count is exact, and its latest period. |
| `estimated_missed` | About how many periods it appeared in before it was followed. That's what it would have had at its own pace, up to the (1 - rate) / rate that sampling misses on average. It's 0 for a key that was counted once. It leans low for a key that was there all along, but at a low rate it can be far too high for a new key, which looks the same. |
| `estimated_total()` | `guaranteed` plus `estimated_missed`. |
| `longest_absence` | The most finished periods in a row without it since it was followed, including those since it was last seen. |

| In a report | Meaning |
|-|-|
| `findings`, `periods` | The keys, and the window, which is none until the first period. |
| `is_rate_lowered` | Whether memory forced the rate down anywhere in the window. |
| `stretches` | The rate at which each run of periods was sampled, oldest first. Rates may fall as well as rise. Each has a `margin`, the part of its rate that the chance of detection doesn't count on. |
| `chance_of_detection(n)` | The chance that a key which appeared in n periods is being followed, if those had the lowest rates. Such a key may still rank below `top`. It supposes that the hashes look random. On average over many streams it's no higher than the share that's found, and at a small capacity it runs low, as below. |

For a key in every period of an evenly busy stream, the stated chance was lower than the share found
by up to this much of that share:

| Capacity | 1 | 4 | 10 | 20 | 100 | 1,000 |
|-|-|-|-|-|-|-|
| `rate` is 1 | 50% | 20% | 8% | 5% | 1% | 0.2% |
| `rate` is below 1 | 75% | 45% | 30% | 20% | 7% | 2% |

Below a `rate` of 1, a period can owe its rate to the keys that it missed. So once a rate was lowered
or the tracker is three quarters full, the margin is 0.5 / √capacity, which is 0.16% by default. Once
one was lowered, a period that still has the requested rate first counts for only share / (share + 1)
of it, or for the window's lowest rate if that's more. Otherwise the margin is 0.

A sighting takes constant time on average, and a report looks at every followed key and stretch. With
Int keys and the default capacity, bench/main.stet measured under 100 ns a sighting and about 5 ms a
report. A sighting took 200 to 300 ns with a share of 1, and a report of a million stretches 100 ms.

## What's proved
These hold after any series of calls, and compare the tracker with a record of every sighting, and
of every sample that it took.

**Counts**
- Repeating a key within one period leaves the whole tracker as it was, whatever came in between.
- A reported key's guaranteed count is never above the number of the window's periods in which it
  appeared, and is exactly the number since `followed_since`.
- Its `longest_absence` and `last_seen` are the true ones, and `followed_since` is its first period
  in the window that was sampled at the reported rates.

**Which keys are reported**
- Every key that was sampled in the window is listed, unless the report already has `top` keys that
  all rank at least as high. No other key is listed, and none is listed twice.
- Findings are in order of guaranteed count, and then of shortest longest absence.
- With a rate of 1, unless the report says that the rate was lowered, each count is the true one for
  the whole window, and only `top` can keep a key out.

**Rates**
- The stretches cover the window with no gap or overlap.
- A stretch's rate is the one that was used: in its periods, the tracker holds a sample of just the
  sightings whose hashes come under that rate.
- `is_rate_lowered` is true exactly when some period of the window was sampled at less than the
  requested rate. The rate that stands for the requested one is within 1e-15 of it.
- A rate is only lowered when the tracker is full, and its live samples take over three quarters of
  the capacity. No more of them go than it takes to fit in that, apart from any that tie.
- However busy the others are, a period keeps the requested rate unless it has had more samples than
  its share. If it has, its rate still lets its share of them through, unless the next ones tie and
  would take it past that.

**The window and memory**
- The window moves as described. A period is refused as late exactly when it's before the current
  one, and a sighting as too far ahead exactly when it's more than `longest_step` after it. Nothing
  else is refused, and a refusal changes nothing.
- After each call, the tracker holds no more samples than its capacity, and each of the three lists
  in which it remembers rates has no more entries than `window`.
- No stream makes the tracker panic, short of overflowing a 64-bit count of sightings or samples.

### Where the proofs stop
- They're checked for keys of Int and Text, with this project's hash functions, and suppose that the
  hash function returns and that Stet's standard library keeps its claims.
- They take "sampled" to mean that a 53-bit number made from the hash and the period is under a
  whole-number threshold. That this number looks random, and that a threshold turns into its rate
  with no rounding, are only tested.
- They count samples and rates, and not bytes. Memory and speed were measured by hand.

## What's only tested
- `chance_of_detection` is compared with a plain product of the rates, and measured on thousands of
  keys, and over thousands of small trackers with drawn settings. The rates that it starts from are
  proved, but not the margins, the arithmetic or that it isn't overstated.
- The estimates are compared with a model that keeps every sighting. Their accuracy is measured on
  those same keys, and on faults that keep a schedule of up to a week while the rate falls and recovers.
- That the busier periods get a common rate, and that it's just above the last sample kept, is
  compared with the model.
- The order of keys that tie on both count and absence is compared with the model too.

The model also checks each finding, each rate and `sample_count`. It's given repeats, negative periods
and sightings that are late or too far ahead, and runs at both ends of the Ints.

## What's checked at run time
The ranges of the settings and of a call's arguments, unless the caller's compiler proves them.
