# Reviews

## 2027-01-09, of 8851a3f
I found no wrong count, lost data, panic or slow case. The two bugs are figures that README.md rules
out. Unless a case says otherwise, its keys are Ints and each is its own hash.

### Bugs
**1. The chance of detection is overstated at large capacities too, including the default.**
- Input: a flood in period 1, then a few keys that come only in period 2, then one other key in every
  period from 3 to `window` + 1, so that the flood has just expired. Compare the mean of
  `chance_of_detection(1)` with the share of period 2's keys in `report(1000)`. With b = i × 10^8 for
  stream i, the flood's keys start at b + 1000, period 2's start at b, and the other key is b + 500.
- Right answer: no higher than the share found. This is the second exception to rule 6, but the
  owner accepted that as a limit of tiny capacities, and README.md says that it shrinks as the
  capacity grows.
- What it did, by 8 or more standard errors in each row:

  | `window` | `capacity` | `rate` | Flood | Period 2 | Streams | Stated | Found | Too high by |
  |-|-|-|-|-|-|-|-|-|
  | 365 | 1,000 | 0.5 | 24,000 | 3 | 20,000 | 0.331 | 0.299 | 11% |
  | 50,000 | 100,000 | 0.5 | 1,000,000 | 3 | 3,000 | 0.334 | 0.298 | 12% |
  | 50,000 | 100,000 | 0.2 | 2,050,000 | 6 | 3,000 | 0.156 | 0.126 | 24% |

  The share is 1 in all three. I didn't see it with a window of 30 and capacities of 100 to 1,000.

**2. A save can be hundreds of times the size that README.md gives.** This one is minor.
- Input: a window of 1,000,000 and a capacity of 100, with key i in period 2i for i below 500,000.
- Right answer: under 10 KB, since a save takes "about 30 bytes for each sample, or up to 70", plus
  the keys. NOTES.md allows memory for the gaps, but README.md says nothing of them.
- What it did: 3,937,832 bytes for 98 samples. With the largest window it keeps growing, to 40 MB for
  96 samples after 5,000,000 sightings. With a month of minutes (a window of 43,200), a capacity of
  1,000 and a sighting every other minute, it's 297 KB for 855 samples.

### For the owner to decide
These are documented or deliberate, but could hurt a user.
- **A mend that fails in the same period is missed.** A fault comes on nights 1 to 20, is forgotten,
  and comes again on night 20. The report is empty. This is the open question in NOTES.md.
- **A forgotten key's estimate can hand its old nights back.** At a rate of 0.1, with a window of 30
  and xxh64, "fault 2" comes on nights 1 to 20, is forgotten, and comes on 21 to 30. It's guaranteed
  6, with an estimated total of 15, though only 10 nights have passed since.
- **A forgotten key keeps its old place in a tie.** "old" comes on night 1 and is forgotten. "new" and
  then "old" come on night 2. `report(1)` lists "old", where a key that was really new would lose.
- **A tracker that never fills keeps every key for good.** With a window of 30, a key that was last
  seen and forgotten on night 20 is still in the save, as plain text, on night 1,000.
- **The README's nightly job can lose evidence, and callers will copy it.** If two runs overlap, both
  succeed, and the errors of the one that saved first are gone. It also calls `advance` with whatever
  night it's given, so one run for night 20000 expires everything and night 2 is then refused.

### What I tried
- 30,000 random runs of 300 calls against a model of my own, with repeats, forgetting, restores with
  the same or other settings, shared hashes, and periods at both ends of the Ints. A twin that forgot
  nothing always had the same rates, and the same findings for the other keys.
- Five million sightings each with one hash for all keys, keys that differ only in their high bits,
  every key forgotten, and a tracker at three quarters full. Also a save of two million keys restored
  with capacities from 10 up. None took over 300 ns a sighting, and memory was about 250 bytes a sample.
- The first exception to rule 6. It's 9% at a capacity of 4, as stated, and within noise at 100 and 1,000.
- Saving empty, NUL, accented and 5 MB keys, and a tuple.
- The nightly job with a link, a dangling link, an empty save, a missing folder, bad UTF-8, a 50 MB
  line, three million lines a night and its own save as input.
- Two slips, in a scratch copy. A `forget` that says yes twice fails at quiet.stet:444, so that step
  is checked, despite the last closing note's message. A `restore` that returns an empty tracker
  whenever the window differs still meets its own claims and the round trip's for Ints.
