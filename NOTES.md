# Notes

## Rules that must always hold
1. A profile runs from the transmitter's cell to the target's cell, and each cell is next to the one before it.
2. A link is partially obstructed only when its sight line is open but terrain enters the configured part of the Fresnel zone. A link or a cell is never clear when ground anywhere on its path enters that part, and is blocked when known ground anywhere reaches the sight line. Only the centimeter next to each antenna is left out.
3. A link with less clearance never gets a better class than one with more, which is what the spec's "lower clearance percentage" means. An unknown link has no clearance. Asking for less clearance never makes a link or a cell look worse.
4. The point that the table names is the worst one anywhere on the path's known ground. Its clearance is right to 0.001 of a percentage point or a trillionth of itself, whichever is more.
5. A link has the same class and clearance from either end. On level ground, its clearance doesn't depend on the cell size.
6. The map shows each cell's best class from any transmitter, by the same test as the table. From best to worst, they're clear, partially obstructed, unknown and blocked. A hole's own cell is always unknown, and with no transmitter every other cell is blocked.
7. The PPM body is exactly width times height times three bytes, in a file or a pipe.
8. No link is called clear or partially obstructed across unknown ground, and whatever heights fill the holes, a link that isn't unknown keeps its class. Where a path passes a cell, the ground is unknown if a hole has any share in its height, and the ground between two such places is known only if both are.
9. The same heights give the same answers, by the same rules, whether they're generated or come from a file.
10. The elevation file is never changed, so a run whose standard output leads to it, as with `>> hills.asc`, is refused. What else the shell's redirections do to that file is the user's affair.
11. If a site is given the height that `--masts` prints for it, that link is clear. With a tenth of a meter less, it isn't. `none` is never printed for a path with unknown ground.
12. Asking for masts changes nothing in the map or in the rest of the report.
13. No option's value is silently replaced by another. A repeat is refused even if `--help` comes after it.
14. A site's number is always whole, and goes in a free place, where it covers no site's mark or other number. It's left off if there's none.
    - If any free place is nearest to its own site and hides no cross, the number takes such a place. Failing that, it takes one that's nearest to its site, and then any free one, so it may hide a cross.
    - Among those, it keeps 3 pixels from every cross if it can. Its eight places are tried in this order: right, left, below, above, and then the corners.
    - It hides a cross if it or its outline covers one of the cross's red pixels that would show. The cross's white outline doesn't count.

## Other rules
- Where the line passes a cell, the ground's height is taken right under the line, between the two nearest cells' heights.
- If points tie for the worst, the one nearest the first site is named. Its cell is found by where the line passes each of the profile's cells, and a point that's halfway between two may name either.
- The table rounds a clearance down, to a tenth of a percent. No digits are added where rounding misleads, so a partially obstructed link can show 0.0%.
- A site's name can't be empty or have a comma. Names are compared byte by byte.
- A site's coordinates end in a capital E and N, in that order. Borders are found from the decimals as they're written, with no rounding, except that a number too near 0 for a float is 0. The map's west and south edges are on it, and its east and north edges aren't.
- Generated terrain is laid out in meters from the top left, so a larger map extends the same hills, and smaller cells show them in more detail.
- An elevation file's header gives each key once, and a corner or a center for each axis, but not both. Any other key is refused. `ncols` and `nrows` may be written as any whole number, such as `6.0` or `1e3`.
- Blank lines and a byte-order mark in a file are skipped, and a line may end with LF, CR LF or CR.
- A file that looks swapped and has another mistake is refused for that mistake.
- A height is compared with `NODATA_value` as a 64-bit float, to about 16 digits, or exactly if it's too large for one. `NODATA_value nan` is refused. Without that key, nothing is a hole, so -9999 is refused as too low.
- The map's ground gets paler from sea level up, or from its lowest cell if that's below the sea. Beside a hole, a cell is shaded as at the map's edge, and a hole is shaded as level ground.
