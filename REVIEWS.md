# Reviews

## 2027-01-07, of b0c2a2e
**No bug found.**

### What I tried
- About 23,000 small elevation files, against a model that I wrote from README.md and NOTES.md. They had holes, ground below the sea, cells from 0.1 m to 25 km, antennas on the ground, and sites on cells' borders. All 114,000 links, 96,000 mast figures and 184,000 pixels' classes agreed. Each printed height that I gave back (23,000) made its link clear, and a tenth less didn't. `--masts` never changed the map or the rest of the report.
- 14,000 runs on generated hills with the options at their limits, and 11,000 damaged files. None panicked or hung. I also tried odd names, huge exponents, and a file joined to itself.
- Pipes, named pipes, a dangling link, a full disk, a closed output, the program piped into itself, a file replaced or emptied during a run, a run that's killed, and two runs writing one map.
- Files of 3,600 x 3,600 heights, maps of 1,000,000 x 1, and `--masts` for 1,000 sites (49 s). README.md's times held where I timed them.

### For the owner to decide
None of these is a bug, and most are named in README.md or NOTES.md, but each could hurt a user. The worst is first. Each small file has `xllcorner 0` and `yllcorner 0`, a `/` parts its rows, and it's run with `-f 915`.

1. **A diagonal link passes through a ridge that's one cell wide.** Take cells of 30 m, and `0 0 0 100 / 0 0 100 0 / 0 100 0 0 / 100 0 0 0`, a 100 m wall from corner to corner. `-t A,0,0,10 -r B,3,3,10` is clear, at 309.6%, though a station beside B, at 3,2, is blocked by 57 m. With holes in place of the wall, A to B is still clear, and the other link is unknown. README.md warns of hidden crests, but the report doesn't. Should the cells whose corners a path touches count?
2. **A file in the wrong units, or with unmarked voids, can give a clear link with no warning.** Degrees are only caught under 0.1. With `cellsize 0.25` and `200 200 204`, `-t A,0,0,10 -r B,2,0,10` is 0.00 km long and clear, where the same cells in meters (27,800) give 55.60 km and blocked. With cells of 100 m, no `NODATA_value` and `200 -999 204`, the void is a valley, and that link is clear. Is a warning wanted?
3. **A large, open map takes minutes, and prints nothing meanwhile.** 3,600 x 3,600 level cells of 10 m, with `-t K,1800,1800,60`, took 4 min 45 s, and 11 min of processor time. A hilly file of that size took 7 s. README.md's slowest figure is 30 s, for 2,000 x 2,000. Is that fast enough for a club on a plain?
4. **`none` can mean "the ground is unknown" as well as "no mast will do".** This is NOTES.md's open question. With cells of 100 m and `0 21 -9999 0 0`, where -9999 is a hole, `-t A,0,0,20 -r B,4,0,20 --masts` prints `none` at both ends. Yet 22 m at A lifts the sight line over all the known ground. Nothing in that link's rows mentions the hole, so a volunteer may give up on a link that would work.
5. **A file that's cut short inside its last height is accepted.** With cells of 100 m, `200 200 200 / 240 230 204` and `-t A,0,1,30 -r B,2,1,10`, the link is clear. Without the last two bytes, B stands at 20 m, the link is blocked, and `--masts` asks for 174.9 m. Only the south-east cell can go wrong in this way, and the only sign is that the last line has no end.
6. **The shell can get around two rules.** `cat hills.asc | tmp/main --elevations /dev/stdin -o hills.asc -f 915` replaces the elevation file with the map, which the program can't see (rule 12). `-o /dev/stdout 2>&1` puts the report after the PPM's body, so a 3 x 1 map has 164 bytes in place of 20 (rule 7). Both exit with 0.
