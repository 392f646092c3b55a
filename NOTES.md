# Notes

## Open questions
- What is the percentage in "A lower clearance percentage never gets a better class than a higher one"? It's read as the clearance that a path has: one with 30% of the zone free is never classed above one with 70%. Read as the configured percentage, it would contradict the sentence before it, since asking for less of the zone can only turn a partial link into a clear one. Rule 3 covers both percentages.
- Which pairs are "station-to-station links"? The table has every pair of sites, transmitters and receivers alike, so that it shows both a repeater's reach and the hops between stations.
- Does the earth curve? The spec doesn't say. It does here, at the usual 4/3 of its radius, because a flat earth calls long hops clear that aren't.
- How high is the receiver in a cell that has no station? It's an option, and 10 m unless it's given.

## Rules that must always hold
1. A profile runs from the transmitter's cell to the target's cell, and each cell is next to the one before it.
2. A link is partially obstructed only when its sight line is open but terrain enters the configured part of the Fresnel zone. It's never called clear when terrain does either.
3. Asking for less clearance never makes a link or a cell look worse, and a link with less clearance never gets a better class than one with more.
4. The point that the table names is the worst one on the path.
5. The map shows each cell's best class from any transmitter, by the same test as the table.
6. A link has the same class and clearance from either end.
7. The PPM body is exactly width times height times three bytes.

## Other rules
- The ground is tested right under the line, between the two nearest cells' heights. The table names the nearer cell.
- A link between neighboring cells is tested halfway, and names the first site's cell. Two sites in one cell have a clear link with no worst point.
- If points tie for the worst, the one nearest the first site is named.
- The table rounds a clearance down, to a tenth of a percent.
- Transmitters are listed before receivers. Each name has to be different, and can't be empty or have a comma.
- With no transmitter, every cell is blocked, and links between receivers are still listed.
- The terrain is laid out in meters from the top left, so a larger map extends the same hills, and smaller cells show them in more detail.
- The spec gives no limits. To keep the arithmetic finite, a side is at most 1,000,000 cells, a cell size or ridge spacing is from 0.1 to 1,000,000 m, a height is from 0 to 100,000 m, and a frequency is from 3 kHz to 3 THz.
- The map replaces any file of that name, and is written before the table. If it can't be, nothing is printed.
