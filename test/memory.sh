#!/bin/sh
# Restores a large save with a small capacity in a new process, which measures its own memory.
set -eu
[ -r /proc/self/status ] || { echo "it needs Linux's /proc" > "$SKIP_FILE"; exit 0; }
work=$(mktemp -d)
trap 'rm -rf "$work"' EXIT
stet build test/helpers/memory.stet -o "$work/memory"
"$work/memory" save "$work/large"
"$work/memory" restore "$work/large"
