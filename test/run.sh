#!/bin/sh
# Tests the output and exit codes of the built program, $PROGRAM. It runs in an empty folder.
set -eu

# Runs a command, saves what it prints in the files out and err, and checks its exit code.
expect_exit() {
  expected_code=$1
  shift
  code=0
  "$@" > out 2> err || code=$?
  if [ "$code" != "$expected_code" ]; then
    echo "$*: expected exit code $expected_code, but got $code: $(cat err)"
    exit 1
  fi
}

expect_text() {
  grep -qF -- "$2" "$1" || { echo "expected '$2' in $1, but got: $(cat "$1")"; exit 1; }
}

expect_exit 0 "$PROGRAM" -o map.ppm -f 915 -t Knob,251,217,30 -r Farm,100,100,10
expect_text out 'Knob  Farm  5.73 km  clear'

expect_exit 2 "$PROGRAM" -o map.ppm -f 915 -t Knob,640,0,30
expect_text err 'Knob,640,0,30'

expect_exit 0 "$PROGRAM" --help
expect_text out usage

# A map that's sent to standard output has nothing after its 20 x 10 pixels.
expect_exit 0 "$PROGRAM" -o /dev/stdout -f 915 --width 20 --height 10
body=$(($(wc -c < out) - $(head -n 3 out | wc -c)))
[ "$body" -eq 600 ] || { echo "expected a body of 600 bytes, but got $body"; exit 1; }
