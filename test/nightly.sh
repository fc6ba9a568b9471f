#!/bin/sh
# Releases the README's nightly job as a user would, and runs it for a few nights.
set -eu
. test/helpers/program.sh

example 4 | release nightly 'may edit $1'

refusal() {
  cp errors.quiet before
  if echo "backup failed" | ./nightly errors.quiet "$1" > /dev/null 2> log; then echo "it ran"; fi
  cmp -s errors.quiet before || echo "it changed the save"
  grep -o "$2" log
}

expect "$(echo "backup failed" | ./nightly errors.quiet 1)" "backup failed: at least 1 of the nights"
expect "$(echo "backup failed" | ./nightly errors.quiet 2)" "backup failed: at least 2 of the nights"
expect "$(echo "backup failed" | ./nightly errors.quiet 2)" "backup failed: at least 2 of the nights"
expect "$(./nightly errors.quiet 31 < /dev/null)" "backup failed: at least 1 of the nights"
expect "$(refusal 30 "is over")" "is over"
echo >> errors.quiet
expect "$(refusal 32 "the save is damaged")" "the save is damaged"
