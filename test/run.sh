#!/bin/sh
# Tests the output and exit codes of the built program, $PROGRAM. It runs in an empty folder.
set -eu
. "$(dirname "$0")/helpers.sh"

expect_text() {
  grep -qF -- "$2" "$1" || { echo "expected '$2' in $1, but got: $(cat "$1")"; exit 1; }
}

echo 'sum -> sum "+" sum | "n"' > sums
run 0 rules sums
expect_text out 'sum#2, line 1: sum -> "n"'

run 2 rules missing
expect_text err 'no such file or folder'

run 0 --help
expect_text out usage
