#!/bin/sh
# Runs an elevation file of 3,600 x 3,600 heights through the built program, $PROGRAM.
set -eu
. "$(dirname "$0")/helpers.sh"

# Every row is the same slope, with a hole in each hundred cells.
row=$(awk 'BEGIN { for (x = 0; x < 3600; x++) printf "%.2f ", x % 100 == 50 ? -9999 : x / 4 }')
printf 'ncols 3600\nnrows 3600\nxllcorner 0\nyllcorner 0\ncellsize 30\nNODATA_value -9999\n' > big.asc
awk -v row="$row" 'BEGIN { for (y = 0; y < 3600; y++) print row }' >> big.asc

# It takes about a second. The limit leaves room for a slow, busy machine.
start=$(date +%s)
"$PROGRAM" -o map.ppm -f 915 --elevations big.asc -r a,0,0,500 -r b,107999E,0N,500 > out
seconds=$(($(date +%s) - start))
[ "$seconds" -le 30 ] || fail "it took $seconds seconds"

grep -F 'Terrain: 3600 x 3600 cells of 30 m, highest at 3599,0 (899.8 m)' out
grep -F '99.0% blocked, 1.0% unknown' out
grep -E '^2  b +receiver  3599,3599 ' out
grep -E '^a +b +152.69 km  unknown$' out
expect_picture map.ppm 3600 3600

# Without its last row, and with that taken off ncols in place of nrows, the file looks swapped.
swapped() { sed '1s/3600/3599/; $d' big.asc; }
expect_exit 2 'swapped | "$PROGRAM" -o swapped.ppm -f 915 --elevations /dev/stdin'
expect_text errors 'line 1: ncols and nrows look swapped: the heights are in 3599 lines of 3600'
[ ! -e swapped.ppm ]
