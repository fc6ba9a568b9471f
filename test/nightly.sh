#!/bin/sh
# Builds the README's nightly job, and runs it for a few nights.
set -eu
mkdir -p tmp
work=$(mktemp -d "$(pwd)/tmp/nightly.XXXXXX")
trap 'rm -rf "$work"' EXIT

# Inside the package, it's imported without a scope.
sed -n '/^```stet file=nightly.stet$/,/^```$/p' README.md |
  sed '1d; $d; s|local/quiet|quiet|' > "$work/main.stet"
stet build "$work/main.stet" --dev -o "$work/nightly"
cd "$work"

expect() {
  [ "$1" = "$2" ] || { printf 'expected: %s\nbut got: %s\n' "$2" "$1"; exit 1; }
}

refusal() {
  cp errors.quiet before
  if echo "backup failed" | ./nightly errors.quiet "$1" > /dev/null 2> log; then echo "it ran"; fi
  cmp -s errors.quiet before || echo "it changed the save"
  grep -o "$2" log
}

expect "$(echo "backup failed" | ./nightly errors.quiet 1)" "backup failed: at least 1 of the nights"
expect "$(echo "backup failed" | ./nightly errors.quiet 2)" "backup failed: at least 2 of the nights"
expect "$(echo "backup failed" | ./nightly errors.quiet 2)" "backup failed: at least 2 of the nights"
expect "$(./nightly errors.quiet 31 < /dev/null)" "backup failed: at least 1 of the nights"
expect "$(refusal 30 "is over")" "is over"
echo >> errors.quiet
expect "$(refusal 32 "the save is damaged")" "the save is damaged"
