// Forgets every key of a full tracker of the default capacity, in the shapes that could be slow.
import quiet { Settings, Tracker }
import /test/helpers/hashes { own_number }

const count = 100_000

fn forgets_many_keys() -> Bool {
  settings = Settings { window: 30 }
  var tracker = Tracker<Int>.new(own_number, settings), forgotten = 0
  for key in 0..count { tracker.observe(key, 1) }

  start = Clock.monotonic()
  for key in 0..count {
    if tracker.forget(key) { forgotten += 1 }
  }

  forgetting = Clock.monotonic() - start
  restored = Tracker<Int>.restore(tracker.save(), own_number, settings)
  restarting = Clock.monotonic() - start - forgetting
  Console.print("many keys: forgotten in {forgetting}, saved and restored in {restarting}")

  is_empty = [tracker, restored].all(each => each.report(count).findings.is_empty())
  tracker.observe(7, 2)
  [finding] = tracker.report(count).findings else return false
  forgotten == count
    and is_empty
    and [forgetting, restarting].all(time => time < 1s)
    and (finding.key, finding.guaranteed, finding.followed_since) == (7, 1, 2)
}

// Each call finds a longer trail, and mustn't walk along it.
fn forgets_one_key_in_every_period() -> Bool {
  var tracker = Tracker<Int>.new(own_number, Settings { window: 1_000_000 })
  start = Clock.monotonic()
  for period in 0..count {
    tracker.observe(0, period)
    if not tracker.forget(0) or tracker.forget(0) { return false }
  }

  time = Clock.monotonic() - start
  Console.print("one key: seen and forgotten in {time}")
  time < 1s and tracker.report(count).findings.is_empty()
}

fn main() -> u8 {
  if [forgets_many_keys(), forgets_one_key_in_every_period()].has(false) { 1 } else { 0 }
}
