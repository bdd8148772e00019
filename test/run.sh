#!/bin/sh
# Tests the output and exit codes of the built program, $PROGRAM. It runs in an empty folder.
set -eu

# Runs a command, saves what it prints in the files out and err, and checks its exit code.
expect_exit() {
  expected_code=$1
  shift
  code=0
  "$@" > out 2> err || code=$?
  if [ "$code" != "$expected_code" ]; then
    echo "$*: expected exit code $expected_code, but got $code: $(cat err)"
    exit 1
  fi
}

expect_text() {
  grep -qF -- "$2" "$1" || { echo "expected '$2' in $1, but got: $(cat "$1")"; exit 1; }
}

expect_exit 0 "$PROGRAM" decode '245/40R19 98Y'
expect_text out 'overall height  678.6 mm'

expect_exit 2 "$PROGRAM" decode 245/40
expect_text err 'expected a marking'

expect_exit 0 "$PROGRAM" --help
expect_text out usage

# A pair that doesn't fit exits with 1, but lost output comes first.
mkdir studio
cp "$(dirname "$0")"/../example/*.csv studio
too_tall() {
  "$PROGRAM" compare '245/40R19 98Y' '8.5Jx19 ET35' '245/45R19 98Y' '8.5Jx19 ET35' \
    --studio studio --car coupe
}

expect_exit 1 too_tall
expect_text out 'This is outside the limits for coupe'

if [ -w /dev/full ]; then
  on_full_disk() { too_tall > /dev/full; }
  expect_exit 3 on_full_disk
  expect_text err 'the output is incomplete'
fi
