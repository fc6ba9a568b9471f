# Reviews

## 2027-01-09, of 8851a3f
I found no wrong count, lost data, panic or slow case. The two bugs are figures that README.md rules
out. Unless a case says otherwise, its keys are Ints and each is its own hash.

### Bugs
**1. The chance of detection is overstated at large capacities too, including the default.**
- Input: a flood in period 1, then a few keys that come only in period 2, then one other key in every
  period from 3 to `window` + 1, so that the flood has just expired. Compare the mean of
  `chance_of_detection(1)` with the share of period 2's keys in `report(1000)`. With b = i × 10^8 for
  stream i, the flood's keys start at b + 1000, period 2's start at b, and the other key is b + 500.
- Right answer: no higher than the share found. This is the second exception to rule 6, but the
  owner accepted that as a limit of tiny capacities, and README.md says that it shrinks as the
  capacity grows.
- What it did, by 8 or more standard errors in each row:

  | `window` | `capacity` | `rate` | Flood | Period 2 | Streams | Stated | Found | Too high by |
  |-|-|-|-|-|-|-|-|-|
  | 365 | 1,000 | 0.5 | 24,000 | 3 | 20,000 | 0.331 | 0.299 | 11% |
  | 50,000 | 100,000 | 0.5 | 1,000,000 | 3 | 3,000 | 0.334 | 0.298 | 12% |
  | 50,000 | 100,000 | 0.2 | 2,050,000 | 6 | 3,000 | 0.156 | 0.126 | 24% |

  The share is 1 in all three. I didn't see it with a window of 30 and capacities of 100 to 1,000.

**2. A save can be hundreds of times the size that README.md gives.** This one is minor.
- Input: a window of 1,000,000 and a capacity of 100, with key i in period 2i for i below 500,000.
- Right answer: under 10 KB, since a save takes "about 30 bytes for each sample, or up to 70", plus
  the keys. NOTES.md allows memory for the gaps, but README.md says nothing of them.
- What it did: 3,937,832 bytes for 98 samples. With the largest window it keeps growing, to 40 MB for
  96 samples after 5,000,000 sightings. With a month of minutes (a window of 43,200), a capacity of
  1,000 and a sighting every other minute, it's 297 KB for 855 samples.

### For the owner to decide
These are documented or deliberate, but could hurt a user.
- **A mend that fails in the same period is missed.** A fault comes on nights 1 to 20, is forgotten,
  and comes again on night 20. The report is empty. This is the open question in NOTES.md.
- **A forgotten key's estimate can hand its old nights back.** At a rate of 0.1, with a window of 30
  and xxh64, "fault 2" comes on nights 1 to 20, is forgotten, and comes on 21 to 30. It's guaranteed
  6, with an estimated total of 15, though only 10 nights have passed since.
- **A forgotten key keeps its old place in a tie.** "old" comes on night 1 and is forgotten. "new" and
  then "old" come on night 2. `report(1)` lists "old", where a key that was really new would lose.
- **A tracker that never fills keeps every key for good.** With a window of 30, a key that was last
  seen and forgotten on night 20 is still in the save, as plain text, on night 1,000.
- **The README's nightly job can lose evidence, and callers will copy it.** If two runs overlap, both
  succeed, and the errors of the one that saved first are gone. It also calls `advance` with whatever
  night it's given, so one run for night 20000 expires everything and night 2 is then refused.

### What I tried
- 30,000 random runs of 300 calls against a model of my own, with repeats, forgetting, restores with
  the same or other settings, shared hashes, and periods at both ends of the Ints. A twin that forgot
  nothing always had the same rates, and the same findings for the other keys.
- Five million sightings each with one hash for all keys, keys that differ only in their high bits,
  every key forgotten, and a tracker at three quarters full. Also a save of two million keys restored
  with capacities from 10 up. None took over 300 ns a sighting, and memory was about 250 bytes a sample.
- The first exception to rule 6. It's 9% at a capacity of 4, as stated, and within noise at 100 and 1,000.
- Saving empty, NUL, accented and 5 MB keys, and a tuple.
- The nightly job with a link, a dangling link, an empty save, a missing folder, bad UTF-8, a 50 MB
  line, three million lines a night and its own save as input.
- Two slips, in a scratch copy. A `forget` that says yes twice fails at quiet.stet:444, so that step
  is checked, despite the last closing note's message. A `restore` that returns an empty tracker
  whenever the window differs still meets its own claims and the round trip's for Ints.

## 2027-01-09, of 8243457
A second review, mostly from a separate program that imports the package. I found no wrong count,
lost data or panic, but such a program can't be released. Unless a case says otherwise, its keys
are Ints and each is its own hash.

### Bugs
**1. A program that uses a tracker can't be released, not even the README's examples.**
- Input: `stet new app tool`, beside the package. Put the README's first example in src/main.stet,
  and delete src/main.tests, src/rules.stet and test/run.sh. Run `stet add ../quiet local/quiet`,
  which passes, and then `stet release`.
- Right answer: it writes out/main. SPEC.md asks for a package that other programs import, and
  README.md says to add it this way.
- What it did: it exited with 1 and built nothing. It gave this error at report.stet:62:32 and at
  thinning.stet:39:5 of deps/local.quiet:

      error: unproved: This arithmetic may overflow, and `must only panic explicitly` covers it.
      This is in package `local/quiet`. Its author needs to fix it.

  All four examples fail, the one with no report at just the second line. So do programs of three
  calls with Int, Text or tuple keys. One that only makes a `Settings` is released.
- I found no way around it for a user. `stet prove deps` first, `--no-tests`, the same `must` line in
  the program and a `trusted` entry each left it failing.
- Nothing here notices it. `stet release` passes for the package and its demo, and test/nightly.sh
  builds inside the package. In the importing program, `stet build` and `stet prove --thorough` pass.

**2. The chance of detection is overstated in a third case, which rule 6 doesn't except.**
- Input: a window of 365, a capacity of 1,000 and a rate of 0.2. Periods 1 and 2 have 18,000 and 6,000
  one-off keys. Six watched keys come only in period 3, and one other key in each of 4 to 365. Periods
  366 and 367 have 1,500 and 3,000 one-off keys. With b = i × 10^8 for stream i, the watched keys start
  at b, the other is b + 500, and the one-off keys count up from b + 1000. Compare the mean of
  `chance_of_detection(1)` with the share of the watched keys in `report(10_000)`.
- Right answer: no higher than the share found. The rate is below 1, so the first exception doesn't
  apply. The second needs every lowered period to have expired, but each report here says that the
  rate was lowered.
- What it did: over 30,000 streams it stated 0.141 and found 0.128, which is 10% too high, by 18
  standard errors. So a cure for the last review's first bug should be tried on this too.
- A smaller case: a window of 4, a capacity of 6, and periods of 300 one-off keys, the six, none, none
  and 60. Over 100,000 streams it's 29% too high, even with the 1% of reports that have no lowered
  rate counted as stating 0.

**3. Restoring with a smaller capacity doesn't give the memory back.** This one is minor.
- Input: save 2,000,000 keys from period 1, with that capacity and a window of 30. In a new process,
  restore with a capacity of 1,000, and give it 3,000,000 more sightings, ten to a period.
- Right answer: the tracker takes about 300 KB, as README.md allows 300 bytes for each sample.
- What it did: with 750 samples, the process still had 178 MB resident. That fell to 37 MB once
  the tracker was replaced by a restored copy of itself, so the tracker held about 140 MB.

**4. The chance can run six times as far under as the README's table says.** This one is minor too.
- Input: a capacity of 1,000, and the same 3,000 keys in every period for two windows. Compare the mean
  of `chance_of_detection(window)` with the share found, over 100 streams with keys of their own.
- Right answer: low by up to about 2%, the table's figure for an evenly busy stream below a rate of 1.
- What it did: with a window of 1,000 and a rate of 0.001, it stated 0.218 and found 0.248, which is
  12% low. With a window of 365 and a rate of 1/730, it's 11% low. Each is over 20 standard errors
  from 0. The table held with a window of 30, and at a rate of 0.1.

### For the owner to decide
These are documented or deliberate, but could hurt a user.
- **A corrupt date within `longest_step` still costs up to that many nights.** With a step of 7, a
  fault comes every night, and after night 30 some other key is dated 37. Nights 31 to 36 are refused
  as late, and the fault is then guaranteed 24, with a longest absence of 6 that never happened.
- **Below a rate of 1, one missed night can take a whole flood out of an estimate.** With a window of
  30, 1,000 faults come on all 30 nights, and a million one-off keys on each of the first 15. At a
  rate of 1, every fault is estimated at 29 or more. At 0.9, 90 of them are under 17, and at 0.5, 475.
- **The nightly job takes each line as it stands.** A blank line in each night's log comes first, as
  ": at least 3 of the nights". If lines start with their dates, a nightly fault is guaranteed 1.

### What I tried
- All four README examples in an importing program, where they run as shown. The nightly job ran
  under `may edit $1`, with absolute, spaced and non-UTF-8 paths, CR LF, a closed input, a full
  output, and 20 runs with a kill set at 14 to 90 ms. Its save always opened, and no file was left over.
- Forgetting, saving and restoring keys that are records, variants, optionals, u64s and i128s, and
  forgetting by a borrowed text or slice.
- Rates from the smallest float to the last below 1, with 1 and the largest Int as window and capacity.
- The stated chance on 34,000 drawn cases of 1,000 streams each, with uneven periods, capacities of
  6 to 100, and a change of settings in half. Three were overstated, all below a rate of 1 and at a
  capacity of 12 or less.
- Memory with two million keys, which peaked at about 330 bytes a sample while saving.
