#!/bin/sh
# Releases the README's first example as a user would, and checks what it prints.
set -eu
. test/helpers/program.sh

example 1 | release first
expect "$(./first)" "backup failed: at least 20 of the nights
connection refused: at least 1 of the nights"
