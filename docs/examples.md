# More examples
Each of these is a whole program, which you run like the one in [README.md](../README.md). The tests
release and run them all. demo/main.stet is a longer example, in which memory runs short.

## Guarding against a corrupt date
One sighting that's dated far in the future expires all the evidence, and makes every correct date
late. Set `longest_step` to have it refused. Call `advance` with a date that you trust, such as your
own clock's, so that the tracker starts in the right place and moves on after a real silence.

```stet
import local/quiet { Late, Settings, TooFarAhead, Tracker }
import xxh

fn hash_error(error: Str) -> u64 { xxh.xxh64(error) }

fn main() {
  var tracker = Tracker<Text>.new(hash_error, Settings { window: 30, longest_step: 7 })
  tracker.advance(29)
  for night in [30, 30_000, 31] {
    tracker.observe("backup failed", night) catch e {
      match e {
        TooFarAhead(jump) => Console.print("Skipped night {jump.period}, as it's only {jump.current}")
        Late(late) => Console.print("Night {late.period} is over")
      }
    }
  }
}
```

That prints `Skipped night 30000, as it's only 30`, and counts the other two nights.

A corrupt date that's within `longest_step` is accepted, and still costs up to that many nights. Say
that a fault comes every night, and after night 30 some other sighting is dated 37. Nights 31 to 36
are then refused as late. On night 37 the fault is guaranteed 24 nights instead of 30, and has an
absence of 6 that never happened.

## Forgetting a fault that has been mended
A mended fault would stay near the top until its nights expired. `forget` takes it out at once, and
if the mend fails, it's counted afresh.

```stet
import local/quiet { Settings, Tracker }
import xxh

fn hash_error(error: Str) -> u64 { xxh.xxh64(error) }

fn main() {
  var tracker = Tracker<Text>.new(hash_error, Settings { window: 30 })
  for night in 1..=20 { tracker.observe("backup failed", night) }
  if not tracker.forget("backup failed") { Console.print("That fault wasn't being followed") }

  for night in [24, 27] { tracker.observe("backup failed", night) }
  for finding in tracker.report(10).findings {
    Console.print("{finding.key}: {finding.guaranteed} nights since {finding.followed_since}")
  }
}
```

That prints `backup failed: 2 nights since 24`.
- **A repeat is still a repeat.** A key that was already seen in the current period can't come back
  until the next one, so replaying that period's log doesn't undo the forgetting.
- **It frees no memory, and erases nothing.** The key and its samples stay in the tracker and in its
  saves until they'd have been dropped anyway, along with a second copy of the key in memory. They
  count toward `sample_count`, the capacity and their periods' shares.
- **A key that comes back is estimated like any new key.** So below a rate of 1, `estimated_missed`
  may guess at periods from before it was forgotten. For its `chance_of_detection`, count only the
  periods since.

## A nightly job
`save` gives a tracker's state as bytes, and `restore` carries on from them. This job is given
a file to keep them in and the night's number, and reads one error from each line of its input.

```stet file=nightly.stet
import io
import local/quiet { Settings, Tracker }
import xxh

const settings = Settings { window: 30 }

type Refusal = overlap | too_far(Int, Int)

Refusal is Shown {
  fn text(self) -> Text {
    match self {
      :overlap => "another run saved meanwhile, so this one saved nothing. Run it again"
      :too_far(night, last) => "night {night} would expire all that was saved up to night {last}"
    }
  }
}

fn hash_error(error: Str) -> u64 { xxh.xxh64(error) }

// Only a missing file starts afresh. Any other failure stops the job, and leaves the file alone.
fn read_save(path: Path) -> List<u8>? {
  if not io.exists(path) { return none }
  io.read(path)
}

fn load(saved: [u8]?) -> Tracker<Text> {
  bytes = saved else return Tracker<Text>.new(hash_error, settings)
  Tracker<Text>.restore(bytes, hash_error, settings)
}

fn usage() -> u8 {
  Log.line("usage: nightly FILE NIGHT < errors.log")
  2
}

fn main() -> u8 {
  [file, number] = Env.args() else return usage()
  night = number.to_int() else return usage()
  path: Path = "{file}"
  saved = read_save(path)
  var tracker = load(saved)
  if tracker.report(0).periods?.last is some(last) and i128(night) - last >= settings.window {
    fail Refusal.too_far(night, last)
  }

  tracker.advance(night)  // Evidence expires on a night with no errors too.
  io.each_stdin_line(line => tracker.observe(line.utf8_lossy(), night))

  // Updates take turns, so no run can save between this test and this save. It writes another file
  // and renames it, so a crash leaves the old save or the new one.
  io.update_private(path, latest => {
    if latest != saved { fail Refusal.overlap }
    tracker.save()
  })

  report = tracker.report(10)
  for finding in report.findings {
    Console.print("{finding.key}: at least {finding.guaranteed} of the nights")
  }

  if report.is_rate_lowered { Console.print("The rate was lowered. Try a larger capacity.") }
  0
}
```

After `echo "backup failed" | nightly errors.quiet 1` and the same for night 2, it prints
`backup failed: at least 2 of the nights`. Giving the latest night again changes nothing, so it's
safe to retry after a crash. Take the night from a clock that you trust, as in
`$(($(date +%s) / 86400))`. If your package.stet has `limits`, add `may edit $1` to them.
- **Each line is taken as it stands.** A blank line counts as an error, so one in every night's log
  comes first, as `: at least 3 of the nights`. A line that starts with its date is a different error
  each night, so it's never counted more than once. Remove blank lines and dates before you pass a log
  in.
- **If runs overlap,** the first to save succeeds. Another that started from the same save fails with
  a message and saves nothing, so keep its log and run it again.
- **A night that's 30 or more after the saved one is refused,** since nothing would be left in the
  window. After a real silence of that length, remove the save. A smaller mistake isn't caught: it
  expires the oldest nights early, and the nights that it skipped are then refused as over.
