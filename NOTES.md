# Notes

## Open questions
- How is the worst point's "nearest cell" measured on a slanting path? It's read as along the path, to where the line passes each of the profile's cells. That's the cell that holds the point whenever the profile has that cell. Otherwise the next cell's center can be slightly nearer on the map. In trials that was at most 1 link in 600, and about a third of a cell.
- Should a slanting path also see the cells to each side, between the places where it passes its own? The ground runs straight between those places, as was asked, so a crest that it crosses at a slant can be missed. Blending the four cells around every point would give a worse class to up to 0.3% of unblocked links with 30 m cells, and 1.3% with 200 m cells. With `-f 915 --cell-size 100 -r a,185,18,30 -r b,194,25,10`, the link is clear at 77.4%, and would be partially obstructed at 57%.
- Should rule 4 have README.md's exception for clearances in the billions of percent? The only miss that was found is 0.002 of a point, on a blocked path of a billion kilometers at 3 THz, where a float has no more digits.
- Should a cross be drawn over a site's mark? It's under it, so a worst point in a site's own cell, which is usual for a handheld, shows only as the cross's tips. On top, it would hide the site.
- Should the report add digits where rounding misleads? With one decimal place, a partially obstructed link can show 0.0%, a clear one 56.9% when it needs 56.95%, and the coverage 0.0% for a class that has a few cells.
- Should names that only look alike be refused? Names are compared byte by byte, so an accent that's typed in two ways makes two names, and a no-break space alone is a name.

## Rules that must always hold
1. A profile runs from the transmitter's cell to the target's cell, and each cell is next to the one before it.
2. A link is partially obstructed only when its sight line is open but terrain enters the configured part of the Fresnel zone. A link or a cell is never clear when ground anywhere on its path enters that part, and is blocked when ground anywhere reaches the sight line. Only the centimeter next to each antenna is left out.
3. Asking for less clearance never makes a link or a cell look worse, and a link with less clearance never gets a better class than one with more.
4. The point that the table names is the worst one anywhere on the path, to within 0.001 of a percentage point.
5. The map shows each cell's best class from any transmitter, by the same test as the table.
6. A link has the same class and clearance from either end.
7. The PPM body is exactly width times height times three bytes, in a file or a pipe.
8. On level ground, a hop's clearance doesn't depend on the cell size.

## Other rules
- The spec's "lower clearance percentage" is a path's own clearance.
- The table lists every pair of sites, transmitters and receivers alike.
- The map's receiver is 10 m above the ground, unless `--receiver-height` is given.
- Where the line passes a cell, the ground's height is taken right under the line, between the two nearest cells' heights.
- A worst point that's halfway between two cells may name either.
- Two sites in one cell have a clear link with no worst point.
- If points tie for the worst, the one nearest the first site is named.
- The table rounds a clearance down, to a tenth of a percent.
- Transmitters are listed before receivers. Each name has to be different, and can't be empty or have a comma.
- A site's number goes to its right, or else left, below, above or at a corner. It's always whole, and never covers a site's mark or another number, so it's left off if there's no such place. Where there's a choice, it's nearer to its own site than to any other, and covers no cross.
- With no transmitter, every cell is blocked, and links between receivers are still listed.
- The terrain is laid out in meters from the top left, so a larger map extends the same hills, and smaller cells show them in more detail.
- The spec gives no limits. To keep the arithmetic finite, a side is at most 1,000,000 cells, a cell size or ridge spacing is from 0.1 to 1,000,000 m, a height is from 0 to 100,000 m, and a frequency is from 3 kHz to 3 THz.
- The map replaces any file of that name, and is written before the table. If it can't be, nothing is printed.
