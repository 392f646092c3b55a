# Notes

## Open questions
- What is the percentage in "A lower clearance percentage never gets a better class than a higher one"? It's read as the clearance that a path has: one with 30% of the zone free is never classed above one with 70%. Read as the configured percentage, it would contradict the sentence before it, since asking for less of the zone can only turn a partial link into a clear one. Rule 3 covers both percentages.
- Which pairs are "station-to-station links"? The table has every pair of sites, transmitters and receivers alike, so that it shows both a repeater's reach and the hops between stations.
- Does the earth curve? The spec doesn't say. It does here, at the usual 4/3 of its radius, because a flat earth calls long hops clear that aren't.
- How high is the receiver in a cell that has no station? It's an option, and 10 m unless it's given.

## Rules that must always hold
1. A profile runs from the transmitter's cell to the target's cell, and each cell is next to the one before it.
2. A link is partially obstructed only when its sight line is open but terrain enters the configured part of the Fresnel zone. It's never called clear when terrain does either.
3. Asking for less clearance never makes a link or a cell look worse, and a link with less clearance never gets a better class than one with more.
4. The point that the table names is the worst one on the path.
5. The map shows each cell's best class from any transmitter, by the same test as the table.
6. A link is the same from either end.
7. The PPM body is exactly width times height times three bytes.
