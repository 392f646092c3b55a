#!/bin/sh
# Runs README.md's four examples, as they're written there, through the built program, $PROGRAM.
set -eu
. "$(dirname "$0")/helpers.sh"
top="$(dirname "$0")/.."
readme="$top/README.md"

# Takes an example's number, and runs it.
run_example() {
  arguments=$(sed -n 's|^    tmp/main ||p' "$readme" | sed -n "$1p")
  [ -n "$arguments" ] || fail "README.md has no example $1"
  "$PROGRAM" $arguments > out
}

# Takes a fenced block's number, and prints it.
block() {
  awk -v number="$1" '/^```/ { fences++; next } fences == 2 * number - 1' "$readme"
}

# The first example prints the first block.
run_example 1
block 1 | diff - out
expect_picture map.ppm 640 480

# The second draws the terrain alone, and begins by naming its highest cell.
run_example 2
head -n 1 out | grep -E '^Terrain: 800 x 600 cells of 50 m, highest at [0-9]+,[0-9]+ '
expect_picture hills.ppm 800 600

# The third reads a sample that begins with the second block, and prints the third.
mkdir samples
cp "$top/samples/valley.asc" samples
head -n 6 samples/valley.asc > sample_header
block 2 | diff - sample_header
run_example 3
block 3 | diff - out
expect_picture real.ppm 120 80

# Its coverage can be seen, since the marks' white, red and ink take under a fifth of the pixels.
marked=$(tail -c $((120 * 80 * 3)) real.ppm | od -An -v -tu1 -w3 \
  | grep -cE '^ +(255 255 255|214 +24 +40|20 +24 +36)$')
[ "$marked" -lt $((120 * 80 / 5)) ] || fail "the marks cover $marked pixels of real.ppm"

# The fourth draws the first one's map, and adds the fourth block to its report.
mv map.ppm first.ppm
run_example 4
{ block 1; echo; block 4; } | diff - out
cmp first.ppm map.ppm
