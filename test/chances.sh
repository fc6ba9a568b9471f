#!/bin/sh
# Runs optimized/chances.stet, which would take over a minute if it weren't optimized.
set -eu
work=$(mktemp -d)
trap 'rm -rf "$work"' EXIT
stet build test/optimized/chances.stet -o "$work/chances"
"$work/chances"
