#!/bin/sh
# Wherever --out and standard output lead, the map and the report both arrive whole and unmixed.
# This runs the built program, $PROGRAM, since it needs real pipes, links and descriptors.
set -eu
. "$(dirname "$0")/helpers.sh"

# Takes the value of --out.
survey() {
  "$PROGRAM" -o "$1" -f 915 --width 200 --height 150 -t Knob,20,30,30 -r Farm,150,100,10
}

survey expected.ppm > expected.txt
ln -s /dev/stdout link-to-stdout
ln -s map link-to-map
status=0

# Takes a command that should leave the map in the file map, and the report in the file report.
check() {
  rm -f map report
  if ! eval "$1" || ! cmp -s map expected.ppm || ! cmp -s report expected.txt; then
    echo "the map or the report is wrong after: $1"
    status=1
  fi
}

# The map has a place of its own.
check 'survey map > report'
check 'survey map | cat > report'
check 'echo old > map; survey link-to-map > report'
check 'survey /dev/stderr 2> map > report'
check 'survey /dev/fd/3 3> map > report'
check 'survey /dev/fd/3 3>&1 > report | cat > map'

# The map takes standard output.
for name in /dev/stdout /dev/fd/1 link-to-stdout /dev/fd/3; do
  check "survey $name > map 3>&1 2> report"
  check "survey $name 3>&1 2> report | cat > map"
done

check 'survey map > map 2> report'
check 'survey link-to-map > map 2> report'

# A report that can't be written is an error, on either stream.
if [ -e /dev/full ]; then
  expect_exit 1 'survey map > /dev/full'
  expect_exit 1 'survey /dev/stdout > map 2> /dev/full'
fi

exit "$status"
