#!/bin/sh
# Tests the output and exit codes of the built program, $PROGRAM. It runs in an empty folder.
set -eu

# Runs a command, saves what it prints in the files out and err, and checks its exit code.
expect_exit() {
  expected_code=$1
  shift
  code=0
  "$@" > out 2> err || code=$?
  if [ "$code" != "$expected_code" ]; then
    echo "$*: expected exit code $expected_code, but got $code: $(cat err)"
    exit 1
  fi
}

expect_text() {
  grep -qF -- "$2" "$1" || { echo "expected '$2' in $1, but got: $(cat "$1")"; exit 1; }
}

printf 'wind 2 2 0\n-3,-1 1,-1\n-3,3 1,3\n' > saddle
printf 'wind 2 2 0\n1,0 1,0\n1,0 1,0\n' > steady
expect_exit 0 "$PROGRAM" compare saddle saddle
expect_exit 1 "$PROGRAM" compare saddle steady
expect_text out 'saddle at 0.750,0.250 -> nothing'

expect_exit 2 "$PROGRAM" compare saddle missing
expect_text err 'no such file or folder'

# The comparison goes to standard output, so the packed field can't.
expect_exit 2 "$PROGRAM" pack saddle /dev/stdout -e 1
expect_text err '/dev/stdout: the comparison would be printed into this file'

expect_exit 0 "$PROGRAM" --help
expect_text out usage
expect_text out --fill

for command in pack compare; do
  expect_exit 0 "$PROGRAM" $command --help
  expect_text out '--fill VALUE'
done
