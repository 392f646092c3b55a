# Notes

## Open questions
None.

## Rules that must always hold
1. A profile runs from the transmitter's cell to the target's cell, and each cell is next to the one before it.
2. A link is partially obstructed only when its sight line is open but terrain enters the configured part of the Fresnel zone. A link or a cell is never clear when ground anywhere on its path enters that part, and is blocked when known ground anywhere reaches the sight line. Only the centimeter next to each antenna is left out.
3. Asking for less clearance never makes a link or a cell look worse, and a link with less clearance never gets a better class than one with more. An unknown link has no clearance.
4. The point that the table names is the worst one anywhere on the path's known ground. Its clearance is right to 0.001 of a percentage point or a trillionth of itself, whichever is more.
5. The map shows each cell's best class from any transmitter, by the same test as the table. From best to worst, they're clear, partially obstructed, unknown and blocked. A hole's own cell is always unknown.
6. A link has the same class and clearance from either end.
7. The PPM body is exactly width times height times three bytes, in a file or a pipe.
8. On level ground, a hop's clearance doesn't depend on the cell size.
9. No link is called clear or partially obstructed across unknown ground. Where a path passes a cell, the ground is unknown if a hole has any share in its height, and the ground between two such places is known only if both are.
10. Whatever heights fill the holes, a link that isn't unknown keeps its class.
11. Every rule for generated hills holds on a file's ground, and the same heights give the same answers.
12. The elevation file is never changed.
13. If a site is given the height that `--masts` prints for it, that link is clear. With a tenth of a meter less, it isn't.
14. Asking for masts changes nothing in the map or in the rest of the report.
15. No option's value is silently replaced by another.
16. `none` is never printed as the mast for a path with unknown ground.
17. If any of a site's number's eight places is free, nearest to its own site, and hides no cross, the number hides none.

## Other rules
- The spec's "lower clearance percentage" is a path's own clearance.
- A flag, such as `--masts`, may be repeated. An option that's given twice is refused even if `--help` comes after it.
- The table lists every pair of sites, transmitters and receivers alike.
- The map's receiver is 10 m above the ground, unless `--receiver-height` is given.
- Where the line passes a cell, the ground's height is taken right under the line, between the two nearest cells' heights.
- A worst point's nearest cell is measured along the path, to where the line passes each of the profile's cells. One that's halfway between two may name either.
- Two sites in one cell have a clear link with no worst point.
- If points tie for the worst, the one nearest the first site is named.
- The table rounds a clearance down, to a tenth of a percent. No digits are added where rounding misleads, so a partially obstructed link can show 0.0%.
- Transmitters are listed before receivers. Each name has to be different, and can't be empty or have a comma. Names are compared byte by byte.
- A site's number goes to its right, or else left, below, above or at a corner. It's always whole, and never covers a site's mark or another number, so it's left off if there's no such place. Where there's a choice, it's nearer to its own site than to any other, and then keeps 3 pixels from every cross. If no free place is nearest to its site, it may hide a cross.
- A number hides a cross if it or its outline covers one of the cross's red pixels that would show. The cross's white outline doesn't count.
- With no transmitter, every cell but a hole is blocked, and links between receivers are still listed.
- Generated terrain is laid out in meters from the top left, so a larger map extends the same hills, and smaller cells show them in more detail.
- The spec gives no limits. To keep the arithmetic finite, a side is at most 1,000,000 cells, a cell size or ridge spacing is from 0.1 to 1,000,000 m, an antenna's height or the relief is from 0 to 100,000 m, and a frequency is from 3 kHz to 3 THz.
- The map replaces any file of that name but the elevation file, and is written before the table. If it can't be, nothing is printed.
- An elevation file's header gives each key once, and a corner or a center for each axis, but not both. Any other key is refused. Blank lines and a byte-order mark are skipped, and a line may end with LF, CR LF or CR.
- A file that looks swapped and has another mistake is refused for that mistake.
- `ncols` and `nrows` may be written as any whole number, such as `6.0` or `1e3`.
- A height is compared with `NODATA_value` as a 64-bit float, to about 16 digits, or exactly if it's too large for one. `NODATA_value nan` is refused.
- A run whose standard output leads to the elevation file, as with `>> hills.asc`, is refused. What else the shell's redirections do to that file is the user's affair.
- Without `NODATA_value`, nothing is a hole, so -9999 is refused as too low.
- A setting of the generated hills is refused with a file even if it's given its default value.
- A site's coordinates end in a capital E and N, in that order. Borders are found from the decimals as they're written, with no rounding, except that a number too near 0 for a float is 0. The map's west and south edges are on it, and its east and north edges aren't.
- The highest cell is never a hole. Beside a hole, a cell is shaded as at the map's edge, and a hole is shaded as level ground.
- The map's ground gets paler from sea level up, or from its lowest cell if that's below the sea.
- `--masts` has a row for each blocked or partially obstructed link, and no row for an unknown one. Each figure is for that link alone, so a site may have a different one in each row.
