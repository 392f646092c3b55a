#!/bin/sh
# Asks the built program, $PROGRAM, for the masts of many links, and of the longest ones.
set -eu

# 100 sites have 4,950 links. Each that isn't clear has a row, in the table's order.
stations=$(for n in $(seq 100); do echo "-r s$n,$((n * 131 % 1200)),$((n * 71 % 900)),10"; done)
"$PROGRAM" -o map.ppm -f 915 --width 1200 --height 900 $stations --masts > out
awk '/ km  (partially obstructed|blocked) / { print $1, $2 }' out > obstructed
[ -s obstructed ]
sed "1,/To's antenna/d" out | awk '{ print $1, $2 }' | diff obstructed -

# A million cells of 0.1 m make a level 100 km hop. From an antenna of 10 m, the horizon is 13.03 km
# away, and the other 86.97 km take 445.2 m.
long="-o map.ppm -f 915 --clearance 0 --relief 0 --width 1000000 --height 1 --masts"
"$PROGRAM" $long --cell-size 0.1 -r a,0,0,10 -r b,999999,0,10 > out
grep -E '^a +b +445\.2 m +445\.2 m$' out

# With the largest cells, no mast sees over the earth's bulge.
"$PROGRAM" $long --cell-size 1000000 -r a,0,0,10 -r b,999999,0,10 > out
grep -E '^a +b +none +none$' out
