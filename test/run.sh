#!/bin/sh
# Tests the output and exit codes of the built program, $PROGRAM. It runs in an empty folder.
set -eu
. "$(dirname "$0")/helpers.sh"

run() { "$PROGRAM" "$@" > out; }

expect_exit 0 'run -o map.ppm -f 915 -t Knob,251,217,30 -r Farm,100,100,10'
expect_text out 'Knob  Farm  5.73 km  clear'

expect_exit 2 'run -o map.ppm -f 915 -t Knob,640,0,30'
expect_text errors 'Knob,640,0,30'

expect_exit 0 'run --help'
expect_text out usage

# A map that's sent to standard output has nothing after its 20 x 10 pixels.
expect_exit 0 'run -o /dev/stdout -f 915 --width 20 --height 10'
expect_picture out 20 10
