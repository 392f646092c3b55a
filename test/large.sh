#!/bin/sh
# Runs large maps through the built program, $PROGRAM, and checks the size of each file.
set -eu
. "$(dirname "$0")/helpers.sh"

# Takes the width and the height, and then any other options.
check_map() {
  width=$1
  height=$2
  shift 2
  "$PROGRAM" -o map.ppm -f 915 --width "$width" --height "$height" "$@" > out
  expect_picture map.ppm "$width" "$height"
}

# 101 sites have 5,050 links.
stations=$(for n in $(seq 100); do echo "-r s$n,$((n * 131 % 1200)),$((n * 71 % 900)),10"; done)
check_map 1200 900 -t Knob,294,362,30 $stations
[ "$(grep -cE ' km  (clear|partially obstructed|blocked) ' out)" -eq 5050 ]

# These have the longest sides, with the largest cells and the finest ridges.
check_map 1000000 1 --cell-size 1000000 --ridge-spacing 0.1 -t a,0,0,1 -r b,999999,0,1
check_map 1 1000000 --cell-size 1000000 --ridge-spacing 0.1 -t a,0,0,1 -r b,0,999999,1
