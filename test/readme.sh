#!/bin/sh
# Runs each example in README.md with the built program, $PROGRAM, and compares all that it prints.
set -eu
top=$(dirname "$0")/..
mkdir examples tmp
cp "$top"/examples/*.bnf examples
ln -s "$PROGRAM" tmp/main

# An example is an indented line that starts with $, and the indented lines after it.
awk '/^    \$ /, /^$/ { if ($0 != "") print substr($0, 5) }' "$top/README.md" > expected
sed -n 's/^\$ //p' expected | while IFS= read -r command; do
  printf '$ %s\n' "$command"
  sh -c "$command" < /dev/null 2>&1 || true
done > found

grep -qF tmp/main expected
diff expected found
