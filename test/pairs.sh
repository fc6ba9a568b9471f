#!/bin/sh
# Releases a program that makes every public call, with a kind of key that the package never uses.
# A user's release checks generic code again for their keys, so this has to reach all of it.
set -eu
. test/helpers/program.sh

release pairs <<'END'
import bytes
import local/quiet { Settings, Tracker }

type Pair = (Int, Int)

fn hash_pair(pair: Pair) -> u64 { (u64.wrap(pair.0) <<% 32) ^ u64.wrap(pair.1) }

fn show(tracker: Tracker<Pair>) {
  report = tracker.report(10)
  for finding in report.findings {
    Console.print("{finding.key}: {finding.guaranteed}, about {finding.estimated_total()}")
  }

  Console.print("chance: {report.chance_of_detection(1)}")
}

fn main() {
  var tracker = Tracker<Pair>.new(hash_pair, Settings { window: 30 })
  for night in 1..=20 { tracker.observe((1, 2), night) }
  for _ in 0..3 { tracker.observe((3, 4), 20) }
  week = Settings { window: 7 }
  tracker = Tracker<Pair>.restore(tracker.save(), hash_pair, week)
  show(tracker)

  tracker.forget((3, 4))
  tracker.advance(21)
  saved = tracker.save_with(pair => bytes.encode(pair))
  show(Tracker<Pair>.restore_with(saved, hash_pair, week, key => bytes.try_decode<Pair>(key)))
}
END

expect "$(./pairs)" "(1, 2): 7, about 7
(3, 4): 1, about 1
chance: 1
(1, 2): 6, about 6
chance: 1"
