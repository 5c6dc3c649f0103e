#!/bin/sh
# Kills the built program, $PROGRAM, during long work, and checks what it had written by then.
set -eu

# Runs the program into a file, and then into a pipe, and kills it once that many lines have come.
stop_after() {
  lines=$1
  shift
  for target in out pipe; do
    : > out
    if [ "$target" = pipe ]; then cat pipe > out & fi
    "$PROGRAM" "$@" > "$target" 2> err &
    running=$!
    tries=0
    while [ "$(wc -l < out)" -lt "$lines" ] && [ "$tries" -lt 200 ]; do
      sleep 0.05
      tries=$((tries + 1))
    done

    kill -KILL "$running"
    wait
    [ "$(wc -l < out)" -ge "$lines" ] || { echo "$*: only $(wc -l < out) of $lines lines"; exit 1; }
  done
}

# Expects the reports on the samples in the file quick, when a long sum comes after them.
expect_reports() {
  "$PROGRAM" "$@" sums quick 2> err | grep -E '^(line | )' > expected
  python3 -c 'print("n" + " + n" * 1000)' | cat quick - > samples
  stop_after "$(wc -l < expected)" "$@" sums samples
  cmp expected out
}

mkfifo pipe
echo 'sum -> sum "+" sum | "n"' > sums
for command in count spans; do
  echo 'n + n + n' > quick
  expect_reports "$command"
  python3 -c 'print("n\n" * 1000, end="")' > quick
  expect_reports "$command"
  python3 -c 'print("n " * 2002)' > quick
  expect_reports "$command" --max-tokens 2001
done

# The one input is short, but each draw builds a tree with 2^20 empty leaves.
echo 's -> "x" n0' > doubling
python3 -c 'for n in range(20): print(f"n{n} -> n{n + 1} n{n + 1}")' >> doubling
echo 'n20 -> %empty' >> doubling
stop_after 1 generate doubling --length 1 -n 100000
