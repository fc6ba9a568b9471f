# quiet

This Stet package finds keys that turn up in many separate periods, however rarely within each, and
tells them apart from keys that were briefly very busy. A fault that occurs once every night never
makes a list of the most frequent errors, but it comes first here.

You give a tracker each key that you see, with the number of its period, such as a night. The tracker
counts the recent periods in which each key appeared, and reports the most persistent keys. If there
are too many keys to hold, it follows a sample of them, and its report says so.

## Finding a nightly fault
Make a program, and add the package to it.

```sh
stet new faults tool empty
cd faults
stet add PATH/TO/quiet local/quiet
```

Put this in src/main.stet. One error comes 10,000 times in a single night, and another comes once on
each of 20 nights.

```stet
import local/quiet { Settings, Tracker }
import xxh

fn hash_error(error: Str) -> u64 { xxh.xxh64(error) }

fn main() {
  var tracker = Tracker<Text>.new(hash_error, Settings { window: 30 })
  for _ in 0..10_000 { tracker.observe("connection refused", 1) }
  for night in 1..=20 { tracker.observe("backup failed", night) }

  report = tracker.report(10)
  for finding in report.findings {
    Console.print("{finding.key}: at least {finding.guaranteed} of the nights")
  }

  if report.is_rate_lowered {
    Console.print("Chance of finding a key seen on 10 nights: {report.chance_of_detection(10)}")
  }
}
```

Then `stet run` prints this:

```text
backup failed: at least 20 of the nights
connection refused: at least 1 of the nights
```

The `window` is how many periods a report covers, so evidence here expires after 30 nights. Periods
have to come in order, and a sighting from one that's over is refused. A tracker holds up to 100,000
samples unless you set another `capacity`, and each is one key in one period. The counts are exact
until room runs short. The tracker then lowers its sampling rate, so it may count too few periods or
miss a key, but it never counts too many.

[More examples](docs/examples.md) show how to guard against a corrupt date, how to forget a fault that
has been mended, and how to keep a tracker in a file from one night to the next. The
[reference](docs/reference.md) describes every call and setting.

## What's proved
These are proved for keys of Int and Text, after any series of calls, short of restoring with other
settings.
- Repeating a key within one period changes nothing.
- A key's guaranteed count is never above the number of periods in which it really appeared.
- A key that was sampled within the window, and hasn't been forgotten, is listed unless the report is
  full of keys that rank at least as high.
- Nothing that was seen of a key before it was forgotten is in its guaranteed count.
- The tracker never holds more samples than its capacity, and the report says when a rate was lowered.
- Saving and then restoring with the same hash and settings gives the same tracker, unless a key has
  been counted over 2^62 times.

## What's only tested
The estimates and the chance of detection are only tested. So are restoring with other settings, the
refusal of damaged saves, and the examples. Scripts check some of the memory and speed, and the rest
was measured by hand. [The full list](docs/checks.md) says just where the proofs stop.

On average, the stated chance of detection is no higher than the share of keys that's really found.
There's no such promise in three cases, which the
[reference](docs/reference.md#when-it-can-be-overstated) describes.
- With a `rate` of 1, which is the default, and a tiny capacity, the chance can be too high for a key
  that appears only in the newest period, or late in its period.
- With a `rate` below 1 and a capacity under 100, nothing is promised, though a search found no stream
  for which the chance was too high.
- A save from a version that didn't yet keep today's safety margins lacks some history. So its own
  periods may be promised too much, until they expire.
