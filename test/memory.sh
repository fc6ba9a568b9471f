#!/bin/sh
# Restores large saves with a small capacity, each in a new process that measures its own memory.
set -eu
[ -r /proc/self/status ] || { echo "it needs Linux's /proc" > "$SKIP_FILE"; exit 0; }
work=$(mktemp -d)
trap 'rm -rf "$work"' EXIT
stet build test/helpers/memory.stet -o "$work/memory"
failures=0
for shape in own_rates gaps one_key forgotten many_keys; do
  echo "$shape"
  "$work/memory" save $shape "$work/large"
  "$work/memory" restore $shape "$work/large" || failures=1
done

"$work/memory" carry-on many_keys "$work/large"
exit $failures
