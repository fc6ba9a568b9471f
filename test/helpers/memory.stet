// Saves a large tracker, or restores one with little room and checks what memory it keeps.
import io
import quiet { Settings, Tracker }

const count = 2_000_000
const small = Settings { window: 30, capacity: 1000 }

fn own_number(key: Int) -> u64 { u64(key) }

fn resident_kb() -> Int {
  status = io.read_text("/proc/self/status")
  line = status.lines().first_where(line => line.starts_with("VmRSS:")) else panic("no VmRSS")
  line.words().get(1)?.to_int() else panic("no number")
}

fn large() -> Tracker<Int> {
  var tracker = Tracker<Int>.new(own_number, Settings { window: 30, capacity: count })
  for key in 0..count { tracker.observe(key, 1) }
  tracker
}

// Whatever a fresh copy does without was being kept for nothing.
fn is_lean(edit tracker: Tracker<Int>) -> Bool {
  before = resident_kb()
  tracker = Tracker<Int>.restore(tracker.save(), own_number, small)
  after = resident_kb()
  Console.print("{tracker.sample_count} samples: {before} KB, and {after} KB as a fresh copy")
  before - after < 5000
}

fn main() -> u8 {
  [action, file] = Env.args() else return 2
  path: Path = "{file}"
  if action == "save" {
    io.save(path, large().save())
    return 0
  }

  var tracker = Tracker<Int>.restore(io.read(path), own_number, small)
  for n in 0..3_000_000 { tracker.observe(count + n, 2 + n / 10) }
  if tracker.sample_count == 750 and is_lean(edit tracker) { 0 } else { 1 }
}
