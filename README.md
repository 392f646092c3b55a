# Ridge Radio Coverage Mapper

This program shows a radio club where a repeater on a ridge will reach, and which hops only look clear. You give it the ground, a frequency and your sites. It draws a map of the coverage, prints a table of the links between the sites, and can say how tall a mast would fix each bad link. The ground can come from an elevation file, or the program can make up hills for you to try.

A radio link needs more than a line of sight. It also needs most of the **first Fresnel zone** to be free, which is a long, narrow oval around that line. The program tests the ground against both. It's a guide to where to go and look, so read [Limits](#limits) before you rely on it.

## Drawing a map
Run `stet build` in this folder, which writes the program to tmp/main. This command puts a transmitter on the highest of the made-up hills, with two stations that want to hear it at 915 MHz:

    tmp/main -o map.ppm -f 915 -t Knob,294,362,30 -r School,450,300,12 -r Farm,100,100,10

`-o` names the map and `-f` gives the frequency in MHz. Use `-t` for each transmitter and `-r` for each receiver station. A site is written `NAME,X,Y,HEIGHT`. X and Y count cells from the top left, starting at 0, and the height is the antenna's, in meters above the ground.

The command writes the picture map.ppm, and prints this report:

```
Terrain: 640 x 480 cells of 30 m, highest at 294,362 (424.3 m)
Coverage at 10 m above the ground: 43.6% clear, 6.6% partially obstructed, 49.8% blocked

#  Site    Role         Cell      Ground  Antenna
1  Knob    transmitter  294,362  424.3 m   30.0 m
2  School  receiver     450,300  184.7 m   12.0 m
3  Farm    receiver     100,100  213.0 m   10.0 m

Links at 915 MHz, which need 60% of the first Fresnel zone:
From    To        Length  Class                 Worst cell       At       Gap    Zone  Clearance
Knob    School   5.04 km  partially obstructed  430,308     4.39 km     0.4 m  13.6 m       3.3%
Knob    Farm     9.78 km  blocked               158,179     6.83 km   -91.8 m  26.0 m    -353.3%
School  Farm    12.09 km  blocked               371,255     2.73 km  -124.7 m  26.3 m    -473.7%
```

Knob can see School, but only just: the ground comes within 0.4 m of the sight line, so that hop only looks clear. Hills block both of Farm's links.

### Reading the report
The table has a row for every pair of sites, transmitters and receivers alike, and names the worst point on the path between them. The **gap** is the distance from the ground up to the sight line, and the **zone** is the Fresnel zone's radius there. The **clearance** is the gap as a percentage of the zone, and the worst point is the one with the least. **At** is its distance from the first site. The **worst cell** is the nearest cell to it along the path, which may be a site's own.

The clearance decides the link's class:

| Class | Its clearance | Its cells on the map | Its links on the map |
|-|-|-|-|
| clear | at least `--clearance`, 60% by default | green | a white line |
| partially obstructed | above 0, but less than that | amber | red dashes, with a cross at the worst point |
| unknown | none, since it crosses a hole in the elevation file | purple | not drawn |
| blocked | 0 or less | gray | not drawn |

### Reading the map
The map has a pixel for each cell. Its color is the best class that any transmitter gives an antenna there, in the order above. That antenna is 10 m tall, unless you give `--receiver-height`. Transmitters are triangles and receivers are dots, and they're numbered as in the report. `--no-marks` leaves the sites and links off.

### Looking for a site
Leave out the sites to draw the terrain alone. The first line of the report names the highest cell, and `--help` lists all the settings of the hills.

    tmp/main -o hills.ppm -f 146 --seed 7 --width 800 --height 600 --cell-size 50 --relief 900

## Real ground
`--elevations` reads the ESRI ASCII grid that mapping tools export. samples/valley.asc is a made-up one, 6 km by 4 km, with a hill in the west, a ridge in the east, and a patch in the north that has no heights. It begins with this header:

```
ncols 120
nrows 80
xllcorner 500000
yllcorner 4100000
cellsize 50
NODATA_value -9999
```

This command maps it:

    tmp/main -o real.ppm -f 915 --elevations samples/valley.asc -t Knob,22,26,12 -r School,502730E,4101010N,8 -r Farm,100,36,6 -r Mill,84,6,6

```
Terrain: 120 x 80 cells of 50 m, highest at 22,24 (84.0 m)
Coverage at 10 m above the ground: 50.5% clear, 35.0% partially obstructed, 9.3% blocked, 5.2% unknown

#  Site    Role         Cell    Ground  Antenna
1  Knob    transmitter  22,26   84.0 m   12.0 m
2  School  receiver     54,59   12.0 m    8.0 m
3  Farm    receiver     100,36   7.0 m    6.0 m
4  Mill    receiver     84,6    11.0 m    6.0 m

Links at 915 MHz, which need 60% of the first Fresnel zone:
From    To       Length  Class                 Worst cell       At      Gap    Zone  Clearance
Knob    School  2.30 km  clear                 26,30       0.28 km    8.6 m   9.0 m      96.3%
Knob    Farm    3.93 km  partially obstructed  80,33       2.92 km    4.2 m  15.7 m      27.0%
Knob    Mill    3.26 km  unknown
School  Farm    2.57 km  blocked               72,50       1.01 km  -30.8 m  14.2 m    -217.7%
School  Mill    3.05 km  partially obstructed  68,34       1.44 km    3.3 m  15.8 m      20.9%
Farm    Mill    1.70 km  blocked               91,20       0.91 km   -6.4 m  11.8 m     -54.2%
```

In real.ppm, the valley is mostly green, the ridge casts a gray shadow with an amber edge, and a purple wedge spreads out behind the missing patch.

A site may be given by its cell, or in the file's coordinates, as School is. It then stands at the center of the cell that holds that point. A point on a border belongs to the cell east or north of it.

### What the file has to hold
**Everything is in meters,** so first convert a grid that's in degrees, for example to UTM. The header has a key and a number on each line, in any order and letter case. `xllcorner` and `yllcorner` give the grid's south-west corner, or `xllcenter` and `yllcenter` the center of the cell there. `NODATA_value` is optional. Exactly `ncols` x `nrows` heights follow, north row first and west to east. A malformed file is refused, with its line and what's wrong.

Rows may wrap anywhere. But a file is refused if its heights lie in exactly `ncols` lines of `nrows` each, where those two differ and both are above 1, since they look swapped. Blank lines don't count.

The file sets the map's size and cell size. So `--width`, `--height`, `--cell-size` and the hills' other settings are refused with it, even at their default values.

### Holes
A height that equals `NODATA_value` is a **hole**, and nothing is guessed about it. Where a path passes a cell, its ground is unknown if a hole has any share in the height there, and so is the ground on to the next such place on each side.

A link is still blocked if known ground reaches its sight line, and its worst point is then the worst on known ground. Otherwise a link with any unknown ground is **unknown**. A hole's own cell is always unknown, and a site can't stand on one. The report's coverage line has its fourth share only if the file has a hole.

## How much mast to bring
`--masts` says how tall an antenna would fix each link that's blocked or partially obstructed.

    tmp/main -o map.ppm -f 915 -t Knob,294,362,30 -r School,450,300,12 -r Farm,100,100,10 --masts

That draws the first example's map and prints its report, with the heights that were given, and then adds this:

```
Heights for a clear link, raising one end only:
From    To      From's antenna  To's antenna
Knob    School          90.1 m        20.9 m
Knob    Farm           393.0 m       165.7 m
School  Farm           288.3 m       646.9 m
```

So School reaches Knob with a 20.9 m antenna of its own, or with 90.1 m at Knob. Each figure is the least height above the ground, in whole tenths of a meter, that makes the link clear while the other end stays as it is. It's the antenna's whole height, and not what to add, and it follows `--clearance` and the frequency. It's for that link alone, so a site may have a different figure in each row.

The figure is `none` if the path's ground is all known, and no height up to 100,000 m will do. A blocked link with any unknown ground has `unknown` at both ends, since it needs a survey before anyone can say. A link whose class is unknown has no row. If no link is blocked or partially obstructed, the section is left out.

## Options, output and exit codes
You can repeat `-t`, `-r` and flags such as `--masts`. Any other option is refused if it's given twice.

The map replaces any file of its name, but a map that would overwrite the elevation file is refused. To pipe the map to another program, use `-o /dev/stdout`. Whenever the map goes where standard output does, the report is printed on standard error instead.

The program exits with 2 for a bad option, site or elevation file, and then writes no map. It exits with 1 if it can't read or write, and with 102 if the map is too large for memory.

## Limits
**What the model leaves out**
- The model is geometry alone, over an earth of 4/3 its real radius. It has no trees, buildings or signal strength.
- **Coarse cells can hide a crest,** so use the finest cells that you can. The ground runs straight from each place where the line passes a cell to the next, including the antennas' feet, and the earth's bulge is added everywhere. A crest between those places is missed, above all where the path crosses it at a slant. A slanting path can even slip through a ridge that's one cell wide.
- Two sites in one cell are always clear, with no worst point, however far apart their coordinates are.
- The centimeter next to each antenna isn't tested, since the zone has no width at an antenna. A link's clearance is the least anywhere else on its path, to within 0.001 of a percentage point or a trillionth of itself, whichever is more.
- An unknown link's row doesn't say how little clearance its known ground leaves.

**Mistakes that the program can't notice**
- **A swap of `ncols` and `nrows` is only caught if the heights lie in `ncols` lines of `nrows`.** Any other swapped file is read as scrambled ground.
- It can't notice a `cellsize` in degrees from 0.1 up, voids that aren't marked by `NODATA_value`, or a last height that's cut short.
- It can't keep the map from overwriting an elevation file whose contents are piped in.
- When the map goes to standard output, `2>&1` mixes the report into it.

**What the map can hide**
- Links in a row are drawn over each other, so go by the table.
- A site's mark covers the cross of a worst point in its cell, and a site's number is left off if there's no room for it.
- On a small map, or with many sites, the marks can bury the coverage. Use `--no-marks` to see it.

**The numbers that it accepts**
- A side of the map is at most 1,000,000 cells. A cell's size and the ridges' spacing are from 0.1 to 1,000,000 m.
- An antenna's height and the hills' relief are from 0 to 100,000 m. A height in a file is from -1,000 to 10,000 m.
- The frequency is from 3 kHz to 3 THz.

**Time and memory, on four cores**
- On the default hills, one transmitter takes under a second at 640 x 480, about 5 seconds at 2,000 x 2,000, and about 15 seconds and 240 MB at 4,000 x 4,000.
- Open ground is slower, since a path that isn't blocked is traced to its end. With nothing blocked, 2,000 x 2,000 takes about 30 seconds, and level ground at 3,600 x 3,600 has taken three minutes. Nothing is printed meanwhile.
- Reading a file of 3,600 x 3,600 heights takes a second or two, and about 100 MB more than the file's size, so a 308 MB file took 411 MB.
- `--masts` adds about half a second for the 4,950 links of 100 sites at 1,200 x 900.

## What's proved
`stet prove` checks the rules in this section for every input. The next section has what's only tried on examples.

A link is judged at a set of **tested points** on its known ground: one where it passes each cell between its ends, and the worst that's found in each piece of the path from one cell to the next. The rules below about clear and blocked links are proved for those points. That each point's clearance is right, and that no worse point is missed, is only tested. So are reading the input, and printing and drawing the answers.

Working out a link's class and worst point always ends, never panics, and gives a finite clearance, for any two antennas on the map that aren't on holes. That proof starts from each cell's ground being a hole or within 1,000 km of sea level, which is checked on every run, as the terrain is made. The other rules hold whenever the program gets as far as an answer.

**Profiles**
- A profile is the line of cells under a path. It runs from the transmitter's cell to the target's, and each cell is next to the one before it.
- It stays within half a cell of the straight line, and has the same cells from either end.

**Links**
- A link uses its own antennas' cells and heights, the distance between them, and its frequency's wavelength.
- The places where it passes its cells are evenly spaced, to within 5 mm. Each piece's tested point lies in that piece, at least a centimeter from both antennas. Next to an antenna, it has no more clearance than the point a centimeter away.
- A link is blocked exactly when a tested point's clearance is 0 or less. If it isn't blocked, it's unknown exactly when some of its ground is unknown. If it's neither, it's partially obstructed exactly when a tested point has less than `--clearance`.
- A link with less clearance never gets a better class than one with more. Unknown links have no clearance to compare.
- Lowering `--clearance` never makes a link or a cell worse.
- The worst point is the tested point with the least clearance, and it agrees with the link's class.

**Holes**
- Where a link passes a cell, its ground is unknown exactly when a hole's center is less than a cell away, both across and down. Such a link is never clear or partially obstructed. A diagonal link that only touches a hole's corner can still be clear.
- Whatever heights fill the holes, a link that isn't unknown keeps its class.
- No cell is higher than the one that's called highest, and it isn't a hole unless every cell is.

**The table and the map**
- The sites are all on the map, off its holes, and have different names, and the transmitters come first.
- The table has each pair of sites once, with the class, length and worst point of the link between their antennas, at the given frequency and `--clearance`.
- A hole's cell is unknown. Each other cell has the best class that any transmitter gives an antenna of `--receiver-height` there, by the table's own test. So a station of that height never looks worse on the map than its link to a transmitter does in the table.
- The PPM is its header and then exactly width x height x 3 bytes, for the width and height that the options or the elevation file give.
- The map is only saved after the system has said that its path and the one given to `--elevations` lead to different files.
- The step that draws the sites and links runs before the PPM is made, and never runs with `--no-marks`.
- The report is printed only once the map has been written.

**Masts**
- The advice has each blocked or partially obstructed link once, in the table's order, and no other.
- If a site is given its figure and the other end is left alone, their link is clear. With a tenth of a meter less, it isn't.
- An end has a height exactly when 100,000 m there makes the link clear. Both ends are `unknown` exactly when some of the path's ground is unknown, so `none` is only for a path whose ground is all known.
- Advice only adds to the end of the report. It's only worked out with `--masts`, and after the map has been written.

## What's only tested
`stet test --scripts` runs these tests. Those of whole runs are in src/end_to_end, with a file for each subject, and the scripts in test/ try the built program.

**Links**
- The clearance is compared with handbook values and with a plain version. That covers the ground's height under the line, the earth's bulge and the zone's radius, and the worst point's distance, gap, zone and cell.
- The point that's found in a piece of a path should be the worst in all of it, so that no ground between two cells is missed. It's compared with a plain search of the whole path, with cells from 0.1 m to 1,000 km. A level hop is also compared across cell sizes, over as many as 30,000 cells.
- Links are tried from both ends, and have the same class and clearance.

**Masts**
- The tests check that a taller antenna is never worse. That's what makes a figure the least of all heights, and makes `none` mean that no height will do. The figures are also compared with a plain version that solves for the height.
- Each figure, `none` or `unknown` is printed as it was found, in its own column, and a figure reads back as the height that was tried.
- Whole runs with and without `--masts` give the same map, and the same report up to that section.

**Input**
- The tests read options and sites, and check that the sites come from `-t` and `-r` as given. They give each option in `--help` twice, in each spelling, to see that no value is replaced by another.
- They check an elevation file's header, its heights, its holes and each refusal, and which cell holds a site's coordinates.
- They check the generated hills, and that the same heights give the same report and map from a file.
- They check that the elevation file is unchanged when the map or the report would go to it by a link, another path or a descriptor.

**Output**
- The tests check that the coverage, links and mast advice that are proved above are the ones that get drawn and printed.
- They check the printed table, the map's colors, and what the marks look like and where they go. In particular, a site's number hides no cross if any of its eight places is free, nearest to its own site, and hides none.
- They check the text of the PPM's header, and that the encoded bytes are what's saved or piped, with none of the report.
- test/readme.sh runs the four examples above, as they're written here.
