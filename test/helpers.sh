# What the scripts in this folder share. They run in an empty folder, and $PROGRAM is the built
# program.

# Runs the program for at most that many seconds, saves what it prints in the files out and err,
# and checks its exit code.
run_within() {
  seconds=$1
  expected_code=$2
  shift 2
  code=0
  timeout "$seconds" "$PROGRAM" "$@" > out 2> err || code=$?
  if [ "$code" != "$expected_code" ]; then
    echo "$*: expected exit code $expected_code, but got $code: $(head -c 500 err)"
    exit 1
  fi
}

# To timeout, 0 seconds means no limit.
run() { run_within 0 "$@"; }

expect_line() {
  grep -qxF -- "$1" out || { echo "expected '$1', but got: $(head -c 500 out)"; exit 1; }
}
