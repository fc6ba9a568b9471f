#!/bin/sh
# Releases the three short examples as a user would, and checks what they print.
set -eu
. test/helpers/program.sh

example 1 | release first
expect "$(./first)" "backup failed: at least 20 of the nights
connection refused: at least 1 of the nights"

example 2 | release corrupt
expect "$(./corrupt)" "Skipped night 30000, as it's only 30"

example 3 | release mended
expect "$(./mended)" "backup failed: 2 nights since 24"

# The fourth is nightly.sh's, and a fifth would need a test.
expect "$(example 5)" ""
