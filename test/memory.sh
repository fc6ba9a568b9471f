#!/bin/sh
# Restores large saves with a small capacity, each in a new process that measures its own memory.
set -eu
[ -r /proc/self/status ] || { echo "it needs Linux's /proc" > "$SKIP_FILE"; exit 0; }
. test/helpers/program.sh

new_program measure 'may edit $3
  may read /proc/self/status' <<'END'
import io
import local/quiet { Settings, Tracker }

const count = 2_000_000
const small = Settings { window: 30, capacity: 1000 }

fn own_number(key: Int) -> u64 { u64(key) }

fn resident_kb() -> Int {
  status = io.read_text("/proc/self/status")
  line = status.lines().first_where(line => line.starts_with("VmRSS:")) else panic("no VmRSS")
  line.words().get(1)?.to_int() else panic("no number")
}

// Between them, these make large each part of a tracker that restoring can cut down.
type Shape = many_keys | forgotten | one_key | gaps | own_rates

fn large(shape: Shape) -> Tracker<Int> {
  window = match shape {
    :many_keys | :forgotten => 30
    :one_key | :gaps => 2 * count
    :own_rates => count / 2
  }

  var tracker = Tracker<Int>.new(own_number, Settings { window, capacity: count })
  for n in 0..count {
    match shape {
      :many_keys | :forgotten => tracker.observe(n, 1)
      :one_key => tracker.observe(0, n)
      :gaps => tracker.observe(n, 2 * n)
      :own_rates => for key in 2 * n..2 * n + 2 { tracker.observe(key, n / 2) }
    }

    if shape == :forgotten { tracker.forget(n) }
  }

  tracker
}

// Whatever a fresh copy does without was being kept for nothing.
fn is_lean(edit tracker: Tracker<Int>) -> Bool {
  before = resident_kb()
  tracker = Tracker<Int>.restore(tracker.save(), own_number, small)
  after = resident_kb()
  Console.print("{tracker.sample_count} samples: {before} KB, and {after} KB as a fresh copy")
  before - after < 5000
}

fn main() -> u8 {
  [action, name, file] = Env.args() else return 2
  shape = Shape.from_name("{name}") else return 2
  path: Path = "{file}"
  if action == "save" {
    io.save(path, large(shape).save())
    return 0
  }

  var tracker = Tracker<Int>.restore(io.read(path), own_number, small)
  if action == "restore" {
    return if is_lean(edit tracker) { 0 } else { 1 }
  }

  for n in 0..3_000_000 { tracker.observe(count + n, 2 + n / 10) }
  if tracker.sample_count == 750 and is_lean(edit tracker) { 0 } else { 1 }
}
END

(cd measure.project && stet build -o ../memory)

failures=0
for shape in own_rates gaps one_key forgotten many_keys; do
  echo "$shape"
  ./memory save $shape large
  ./memory restore $shape large || failures=1
done

./memory carry-on many_keys large
exit $failures
