# Reviews

## 2027-01-07, of b0c2a2e
**No bug found.**

### What I tried
- About 23,000 small elevation files, against a model that I wrote from README.md and NOTES.md. They had holes, ground below the sea, cells from 0.1 m to 25 km, antennas on the ground, and sites on cells' borders. All 114,000 links, 96,000 mast figures and 184,000 pixels' classes agreed. Each printed height that I gave back (23,000) made its link clear, and a tenth less didn't. `--masts` never changed the map or the rest of the report.
- 14,000 runs on generated hills with the options at their limits, and 11,000 damaged files. None panicked or hung. I also tried odd names, huge exponents, and a file joined to itself.
- Pipes, named pipes, a dangling link, a full disk, a closed output, the program piped into itself, a file replaced or emptied during a run, a run that's killed, and two runs writing one map.
- Files of 3,600 x 3,600 heights, maps of 1,000,000 x 1, and `--masts` for 1,000 sites (49 s). README.md's times held where I timed them.

### For the owner to decide
None of these is a bug, and most are named in README.md or NOTES.md, but each could hurt a user. The worst is first. Each small file has `xllcorner 0` and `yllcorner 0`, a `/` parts its rows, and it's run with `-f 915`.

1. **A diagonal link passes through a ridge that's one cell wide.** Take cells of 30 m, and `0 0 0 100 / 0 0 100 0 / 0 100 0 0 / 100 0 0 0`, a 100 m wall from corner to corner. `-t A,0,0,10 -r B,3,3,10` is clear, at 309.6%, though a station beside B, at 3,2, is blocked by 57 m. With holes in place of the wall, A to B is still clear, and the other link is unknown. README.md warns of hidden crests, but the report doesn't. Should the cells whose corners a path touches count?
2. **A file in the wrong units, or with unmarked voids, can give a clear link with no warning.** Degrees are only caught under 0.1. With `cellsize 0.25` and `200 200 204`, `-t A,0,0,10 -r B,2,0,10` is 0.00 km long and clear, where the same cells in meters (27,800) give 55.60 km and blocked. With cells of 100 m, no `NODATA_value` and `200 -999 204`, the void is a valley, and that link is clear. Is a warning wanted?
3. **A large, open map takes minutes, and prints nothing meanwhile.** 3,600 x 3,600 level cells of 10 m, with `-t K,1800,1800,60`, took 4 min 45 s, and 11 min of processor time. A hilly file of that size took 7 s. README.md's slowest figure is 30 s, for 2,000 x 2,000. Is that fast enough for a club on a plain?
4. **`none` can mean "the ground is unknown" as well as "no mast will do".** This is NOTES.md's open question. With cells of 100 m and `0 21 -9999 0 0`, where -9999 is a hole, `-t A,0,0,20 -r B,4,0,20 --masts` prints `none` at both ends. Yet 22 m at A lifts the sight line over all the known ground. Nothing in that link's rows mentions the hole, so a volunteer may give up on a link that would work.
5. **A file that's cut short inside its last height is accepted.** With cells of 100 m, `200 200 200 / 240 230 204` and `-t A,0,1,30 -r B,2,1,10`, the link is clear. Without the last two bytes, B stands at 20 m, the link is blocked, and `--masts` asks for 174.9 m. Only the south-east cell can go wrong in this way, and the only sign is that the last line has no end.
6. **The shell can get around two rules.** `cat hills.asc | tmp/main --elevations /dev/stdin -o hills.asc -f 915` replaces the elevation file with the map, which the program can't see (rule 12). `-o /dev/stdout 2>&1` puts the report after the PPM's body, so a 3 x 1 map has 164 bytes in place of 20 (rule 7). Both exit with 0.

## 2027-01-07, of 485e003
**One bug found, a small one in the map's marks.** No link, mast figure or coverage figure was wrong.

### The bug: a site's number hides a worst point's cross, though it has a free place
    tmp/main -o map.ppm -f 915 --width 120 --height 90 --relief 0 -t A,84,24,10 -r B,114,87,2 -r C,21,2,2 -r D,8,25,5

- **The right answer:** the cross at 32,6, which is the worst point from A to C, shows whole. NOTES.md says of a number, "Where there's a choice, it's nearer to its own site than to any other, and covers no cross." C's number has that choice. To C's left, in columns 6 to 10 and rows 0 to 6, it would touch no cross, mark or number, and be nearest to C.
- **What it did:** it put the 3 to C's right, on top of the cross. That hides 21 of the cross's 33 red pixels, and what's left doesn't read as a cross. The table is right.
- It also happens away from the map's edges. With `-f 146`, the same terrain and `-t A,30,70,10 -r B,75,45,2 -r C,95,50,2 -r D,75,30,5`, the 2 covers the cross at 60,43, though there's room below B and to its left.
- It takes several crosses near one site. It happened to 455 of 35,000 numbers on small, crowded maps, and to 1 of 9,000 on the default map with 10 to 20 sites.

### What I tried
I looked where the last review didn't.
- The pictures, by eye, and 75,000 sites' numbers, pixel by pixel, against NOTES.md's rule for them. Nothing but the bug above broke it.
- 37,500 links on mirrored, transposed and raised ground, which kept their classes, clearances and mast figures. On 2,400 symmetric paths, the worst point that was named was never in the far half.
- 7,200 sites in a file's coordinates, on and beside borders, with corners, centers, and negative or untidy origins. Each was in the right cell.
- Generated hills: 300 seeds gave 300 different maps. With 300 settings, a larger map with smaller cells had the same ground, within the relief.
- Files of 3,600 x 3,600 heights with up to 20 digits each, and holes marked by the largest floats. Each run, with no transmitter, took under 2.5 s. Memory is about the file's size plus 100 MB, so up to 570 MB, where README.md gives 200 MB.
- 30 ways to spell the map's or the elevation file's path, with trailing slashes, `..` through links, and descriptors. None changed the file. Also options that were repeated, joined or mistyped, and 100 transmitters (2.4 s).

### For the owner to decide
None of these is a bug, but each could hurt a user. The worst is first. The small files are written as in the last review, whose six points I didn't try again.

1. **An option that's given twice silently takes its last value.** Someone with two tiles may write `--elevations west.asc --elevations east.asc`. With cells of 100 m, `200 260 200` in the west and `200 200 200` in the east, `-t A,0,0,10 -r B,2,0,10` is clear, though on the west tile it's blocked by 50 m. The report doesn't name the file, and `-o west.asc` then overwrites that tile, with exit code 0. Should a repeat be refused?
2. **A file whose `ncols` and `nrows` are swapped is read as scrambled ground.** With cells of 100 m and `0 0 0 / 50 50 50 / 0 0 0 / 0 0 0`, `-t A,2,0,10 -r B,2,2,10` is blocked by 40 m. With `ncols 4` and `nrows 3`, it's clear. Rows may wrap, so the file is allowed. Is a warning wanted when it has `ncols` lines of `nrows` heights?
3. **Two sites in one cell are clear, however far apart their coordinates are.** With level cells of 1,000 m, `-f 146 -t A,10E,10N,2 -r B,990E,990N,2` is 0.00 km long and clear. They're 1.39 km apart, and on level cells of 20 m that hop is partially obstructed, at 7.3%. NOTES.md gives the rule, but the report has no warning.
4. **With sites in a row, the map can show a link as better or worse than it is.** On `--relief 0 --width 200 --height 40`, take `-f 5800 --cell-size 300 -t A,20,20,50 -r B,180,20,150 -r C,160,20,2`. A to C is blocked, but A's white line to B runs through C, and so seems to join them. With `-f 915 -t A,20,20,30 -r B,100,20,30 -r C,180,20,2`, A to B is clear, but lies wholly under A's red dashes to C.
5. **An unknown link hides what's already known against it.** With cells of 100 m and `0 19.9 -9999 0 0`, where -9999 is a hole, `-t A,0,0,20 -r B,4,0,20` says only `unknown`. Known ground leaves it 1.9% at best, so no survey of the hole could make it clear. Should its row say so?
6. **The marks can bury the coverage.** README.md's own real.ppm has none: all of its 24 pixels are marks. With `--relief 50`, marks and links covered 41% of the default map for 30 scattered sites, and 86% for 100. `--no-marks` shows the coverage, but leaves off the sites too.
