#!/bin/sh
# The elevation file is never changed, by whatever name the output leads to it. This runs the built
# program, $PROGRAM, since it needs real links and descriptors.
set -eu
. "$(dirname "$0")/helpers.sh"

printf 'ncols 2\nnrows 1\nxllcorner 0\nyllcorner 0\ncellsize 30\n10 11\n' > original
cp original hills.asc
mkdir folder
ln -s hills.asc soft-link
ln hills.asc hard-link
ln -s .. folder/up

# Takes the values of --elevations and --out.
survey() {
  "$PROGRAM" --elevations "$1" -o "$2" -f 915 -t Knob,0,0,30
}

# Takes the exit code that a command should have, some text from its message, and the command.
check() {
  expect_exit "$1" "$3"
  expect_text errors "$2"
  [ ! -e map.ppm ] || fail "expected no map from: $3"
  cmp original hills.asc
}

for name in hills.asc "$PWD/hills.asc" folder/../hills.asc folder/up/hills.asc soft-link hard-link; do
  check 2 '"hills.asc"' "survey hills.asc '$name'"
  check 2 'overwrite the elevation file' "survey '$name' hills.asc"
done

check 2 '"hills.asc"' 'survey hills.asc /dev/stdout >> hills.asc'
check 2 '"hills.asc"' 'survey hills.asc /dev/fd/3 3>> hills.asc'
check 2 '"hills.asc"' 'survey hills.asc map.ppm >> hills.asc'
check 2 'overwrite the elevation file' 'survey /dev/stdin hills.asc < hills.asc'

# These names lead nowhere, however much they look like the file's.
check 1 "can't write" 'survey hills.asc missing/../hills.asc'
check 1 "can't write" 'survey hills.asc hills.asc/'
check 1 "can't read" 'survey folder map.ppm'

# The file can come through a pipe, and the map can go into one.
survey hills.asc expected.ppm > expected.txt
cat hills.asc | survey /dev/stdin /dev/stdout 2> report | cmp - expected.ppm
cmp report expected.txt
survey hills.asc /dev/fd/3 3>&1 > report | cmp - expected.ppm
