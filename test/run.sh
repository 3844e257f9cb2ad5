#!/bin/sh
# Tests the output and exit codes of the built program, $PROGRAM. It runs in an empty folder.
set -eu

# Runs a command, saves what it prints in the files out and err, and checks its exit code.
expect_exit() {
  expected_code=$1
  shift
  code=0
  "$@" > out 2> err || code=$?
  if [ "$code" != "$expected_code" ]; then
    echo "$*: expected exit code $expected_code, but got $code: $(cat err)"
    exit 1
  fi
}

expect_text() {
  grep -qF -- "$2" "$1" || { echo "expected '$2' in $1, but got: $(cat "$1")"; exit 1; }
}

tests=$(dirname "$0")
example=$tests/../examples/gearbox.txt

expect_exit 0 "$PROGRAM" "$example"
diff "$tests/gearbox.out" out

sed 's|housing 10/h|housing 14/h|' "$example" > overloaded
expect_exit 1 "$PROGRAM" - < overloaded
expect_text err 'would load mill to'

# The caution comes after the refusal, on the same stream.
sed 's/^pallets 40/pallets 5/' "$example" > too_few
expect_exit 1 "$PROGRAM" too_few
test "$(sed -n 2p err)" = 'Caution: short and long steps share load, mill and gauge.'

expect_exit 3 sh -c '"$0" "$1" > /dev/full' "$PROGRAM" "$example"
expect_text err 'the output is incomplete'

expect_exit 2 "$PROGRAM" missing
expect_text err 'no such file or folder'

expect_exit 0 "$PROGRAM" --help
expect_text out usage
