#!/bin/sh
# Releases the nightly job in docs/examples.md as a user would, and runs it for a few nights.
set -eu
. test/helpers/program.sh

example 4 | release nightly 'may edit $1'

refusal() {
  cp errors.quiet before
  if echo "backup failed" | ./nightly errors.quiet "$1" > /dev/null 2> log; then echo "it ran"; fi
  cmp -s errors.quiet before || echo "it changed the save"
  grep -o "$2" log
}

expect "$(echo "backup failed" | ./nightly errors.quiet 1)" "backup failed: at least 1 of the nights"
expect "$(echo "backup failed" | ./nightly errors.quiet 2)" "backup failed: at least 2 of the nights"
expect "$(echo "backup failed" | ./nightly errors.quiet 2)" "backup failed: at least 2 of the nights"
expect "$(./nightly errors.quiet 31 < /dev/null)" "backup failed: at least 1 of the nights"
expect "$(refusal 30 "is over")" "is over"
echo >> errors.quiet
expect "$(refusal 32 "the save is damaged")" "the save is damaged"

# A night that would leave nothing in the window is a mistake, and the message names both nights.
rm errors.quiet
echo "backup failed" | ./nightly errors.quiet 1 > /dev/null
expect "$(refusal 20000 "[0-9][0-9]*" | head -2 | paste -sd " ")" "20000 1"
expect "$(refusal 31 "[0-9][0-9]*" | head -2 | paste -sd " ")" "31 1"
expect "$(echo "backup failed" | ./nightly errors.quiet 2)" "backup failed: at least 2 of the nights"
expect "$(echo "backup failed" | ./nightly errors.quiet 31)" "backup failed: at least 2 of the nights"
rm errors.quiet
expect "$(echo "backup failed" | ./nightly errors.quiet 20000)" "backup failed: at least 1 of the nights"

# Each line is an error as it stands, even if it's blank or starts with its date. The first night's
# comes last, since it has been absent for longest.
rm errors.quiet
for night in 1 2 3; do
  printf '\n2027-01-0%s backup failed\n' $night | ./nightly errors.quiet $night > out
done

expect "$(cat out)" ": at least 3 of the nights
2027-01-02 backup failed: at least 1 of the nights
2027-01-03 backup failed: at least 1 of the nights
2027-01-01 backup failed: at least 1 of the nights"

# With the wrong arguments, it prints its usage and makes no file.
mkdir empty
for arguments in "" "soon" "1 more"; do
  status=0
  ./nightly empty/errors.quiet $arguments < /dev/null > out 2> log || status=$?
  expect "$status $(cat log)" "2 usage: nightly FILE NIGHT < errors.log"
  expect "$(cat out; ls -A empty)" ""
done

# Whatever the two nights, and even with no input, a run never drops the saved night's errors.
largest=9223372036854775807
nights="-$largest -30 -29 -1 0 1 29 30 $((largest - 30)) $((largest - 29)) $largest"
for saved in $nights; do
  for night in $nights; do
    rm errors.quiet
    echo kept | ./nightly errors.quiet "$saved" > /dev/null
    cp errors.quiet before
    if ./nightly errors.quiet "$night" < /dev/null > out 2> log; then
      expect "$saved to $night: $(cat out)" "$saved to $night: kept: at least 1 of the nights"
    else
      cmp errors.quiet before
      grep -e " $saved\b" log | grep -q -e " $night\b" || expect "$(cat log)" "both nights"
    fi
  done
done

# One run's input is late, and another runs meanwhile. Any that fails has to say why, and is retried.
overlap() {
  (sleep 1; echo slow) | ./nightly errors.quiet 2 > /dev/null 2> slow.log &
  slow=$!
  sleep 0.3
  failed=
  echo quick | ./nightly errors.quiet 2 > /dev/null 2> quick.log || failed=quick
  wait $slow || failed="$failed slow"
  [ "$failed" != "quick slow" ] || echo "both failed"
  for error in $failed; do
    [ -s $error.log ] || echo "$error failed in silence"
    echo $error | ./nightly errors.quiet 2 > /dev/null
  done

  ./nightly errors.quiet 2 < /dev/null | sort
}

rm errors.quiet
expect "$(overlap)" "quick: at least 1 of the nights
slow: at least 1 of the nights"

rm errors.quiet
echo "backup failed" | ./nightly errors.quiet 1 > /dev/null
expect "$(overlap)" "backup failed: at least 1 of the nights
quick: at least 1 of the nights
slow: at least 1 of the nights"

# However they interleave, the save then has the errors of just the runs that succeeded.
for round in $(seq 40); do
  if [ $((round % 2)) = 1 ]; then rm -f errors.quiet recorded; fi
  for run in 1 2 3 4 5; do
    error="error $round.$run"
    (echo "$error" | ./nightly errors.quiet 1 > /dev/null 2>&1 && echo "$error" >> recorded) &
  done

  wait
  expect "$(grep -q "error $round\." recorded || echo "every run failed")" ""
  expect "$(./nightly errors.quiet 1 < /dev/null | cut -d: -f1 | sort)" "$(sort recorded)"
done
