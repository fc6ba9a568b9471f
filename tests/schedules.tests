// Compares the estimates with the truth, for a fault that keeps a schedule through a flood. This
// knows nothing of how an estimate is worked out.
import quiet { Finding, Settings, Tracker }
import /test/helpers/hashes { seeded_number }

const nights = 140
const capacity = 600
const fault = -1

type CycleLength = Int where 1 <= it <= 7
type Offset = Int where 0 <= it < 7
type FloodNight = Int where 20 <= it < 50

// The fault comes on these nights of each cycle, such as on weekdays or once a week.
data Schedule { length: CycleLength, offset: Offset, more_offsets: List<Offset> }

fn Schedule.has(self, night: Int) -> Bool {
  @offset % @length == night % @length
    or @more_offsets.any(offset => offset % @length == night % @length)
}

// Lasts from the first night to this one, and lowers their rate to about 1%. It stops when that has
// just made room for the remaining nights.
fn flood(edit tracker: Tracker<Int>, night: Int, last_night: Int) {
  var count = 0
  while count < 75 * capacity / last_night
      or (night == last_night and 4 * tracker.sample_count > 3 * capacity) {
    tracker.observe(count * nights + night, night)
    count += 1
  }
}

// Returns the fault's finding, and the number of nights on which it really came.
fn watch(schedule: Schedule, onset: Int, flood_night: Int, seed: u64) -> (Finding<Int>, Int) {
  var tracker = Tracker<Int>.new(seeded_number(_, seed), Settings { window: nights, capacity })
  var truth = 0
  for night in 0..nights {
    tracker.advance(night)
    if night >= onset and schedule.has(night) {
      tracker.observe(fault, night)
      truth += 1
    }

    if night <= flood_night { flood(edit tracker, night, flood_night) }
  }

  finding = tracker.report(1).findings[0]
  expect finding.key == fault
  (finding, truth)
}

data Run { schedule: Schedule, flood_night: FloodNight, seed: u64 }

test "a fault on any schedule is credited with the nights that a flood hid" (run: Run) {
  (finding, truth) = watch(run.schedule, 0, run.flood_night, run.seed)

  // A part of a cycle can be up to two nights off its average, and the pace leans a little low.
  expect finding.estimated_total().is_near(F64(truth), 3.0)
}

test "a fault that began a cycle or more after the flood is credited with nothing" (run: Run) {
  onset = run.flood_night + 1 + run.schedule.length
  (finding, truth) = watch(run.schedule, onset, run.flood_night, run.seed)
  expect finding.guaranteed == truth and finding.estimated_missed == 0.0
}
