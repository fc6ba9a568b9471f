# quiet

A Stet package that finds keys which turn up in many separate periods, however rarely within each,
and tells them apart from keys that were briefly very busy. A fault that occurs once every night
never makes a list of the most frequent errors, but it comes first here.

Add it to a program with `stet add PATH/TO/quiet local/quiet`.

```stet
import local/quiet { Settings, Tracker }
import xxh

fn hash_error(error: Str) -> u64 { xxh.xxh64(error) }

fn main() {
  var tracker = Tracker<Text>.new(hash_error, Settings { window: 30 })
  for _ in 0..10_000 { tracker.observe("connection refused", 1) }
  for night in 1..=20 { tracker.observe("backup failed", night) }

  report = tracker.report(10)
  for finding in report.findings {
    Console.print("{finding.key}: at least {finding.guaranteed} of the nights")
  }

  if report.is_rate_lowered {
    Console.print("Chance of finding a key seen on 10 nights: {report.chance_of_detection(10)}")
  }
}
```

That prints `backup failed: at least 20 of the nights`, and then 1 for the other key.
demo/main.stet is a longer example, in which memory runs short.

## How it works
Each key and period pair is sampled or not by its hash, so being busy within a period is no help.
From a key's first sample in the window, every period in which it appears is counted. When that
sample leaves the window, the count starts from the next one, and a key with none left is forgotten.

If the samples outgrow the capacity, the tracker drops the expired ones, and then lowers the rate
until three quarters of the capacity is in use. That can shorten a key's count or lose the key. Each
new period starts at the requested rate again. With a rate of 1 that was never lowered, the report
is exact.

## Calls
| Call | What it does |
|-|-|
| `Tracker<K>.new(hash, settings)` | `hash` is a named function from a key to a u64. It needn't be well mixed, but different keys should seldom share a hash. If an attacker chooses the keys, use a secret one, such as SipHash. |
| `observe(key, period)` | Records a sighting. A period is any Int, such as a day's number. It fails with `Late`, and changes nothing, if the period is before the current one. |
| `advance(period)` | Moves to a period without a sighting, so that evidence expires. It fails in the same way. |
| `report(top)` | Reports up to `top` keys, by guaranteed count and then by shortest longest absence. |

| Setting | Meaning |
|-|-|
| `window` | How many periods a report covers, ending with the current one. At least 1. It never reaches back before the first period that the tracker was given. |
| `capacity` | The most samples to hold, 100,000 by default. At least 1. Allow about 250 bytes for each, plus what its key owns. `tracker.sample_count` says how many are held. |
| `rate` | The share of pairs to sample while there's room: above 0 and at most 1, which is the default. |

| In a finding | Meaning |
|-|-|
| `key`, `guaranteed` | The key appeared in at least this many of the window's periods. |
| `followed_since`, `last_seen` | Its first sampled period in the window, from which the count is exact, and its latest period. |
| `estimated_missed` | About how many periods it appeared in before it was followed. That's what it would have had at its own pace, up to the (1 - rate) / rate that sampling misses on average. It leans low, and is 0 for a key that was counted once. |
| `estimated_total()` | `guaranteed` plus `estimated_missed`. |
| `longest_absence` | The most finished periods in a row without it since it was followed, including those since it was last seen. |

| In a report | Meaning |
|-|-|
| `findings`, `periods` | The keys, and the window, which is none until the first period. |
| `is_rate_lowered` | Whether memory forced the rate down anywhere in the window. |
| `stretches` | The rate at which each run of periods was sampled. |
| `chance_of_detection(n)` | The chance that a key which appeared in n periods is being followed, if those had the lowest rates. Such a key may still rank below `top`. It supposes that the hashes look random. |

A sighting takes constant time on average, and a report looks at every followed key. With Int keys
and the default capacity, bench/main.stet measured under 100 ns a sighting and about 5 ms a report.

## What's proved
- Repeating a key within one period leaves the whole tracker as it was, whatever came in between.
- A reported key's guaranteed count is never above the number of the window's periods in which it
  appeared, and is exactly the number since `followed_since`.
- Findings are in order of guaranteed count.
- The window moves as described, and a period is refused exactly when it's before the current one.
- After each call, the tracker holds no more samples than its capacity.
- No stream makes the tracker panic, short of overflowing a 64-bit count of sightings or samples.

The proofs are checked for keys of Int and Text, and suppose that the hash function returns.

## What's only tested
Which keys are reported, their longest absences and estimates, the order of ties and the reported
rates are compared with a model that keeps every sighting. The chance of detection and the accuracy
of the estimates are measured on thousands of keys. The ranges of the settings and of a call's
arguments are checked at run time, unless the caller's compiler proves them.
