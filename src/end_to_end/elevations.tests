// Runs on the ground of an elevation file.
import server/scenarios { read_file_bytes, run_command, write_file }
import ../grid { Grid }
import ../main { SmallSide, expect_file_report, header, on_file, with_tool }
import ../terrain { Landscape }

// Heights and coordinates

test "an elevation file sets the map's size, its cells and its ground" with scenarios {
  file = "NCOLS 6\r\nNROWS 3\r\nCellSize    250.000000\r\nXLLCORNER 500000\r\nYLLCORNER 4100000\r\n"
    + " 61.5 40 22 41.3\r\n 12 8 55 38 20\t18 4 -2.5\r\n48 30 1.2e1 2 -4 -6.2\r\n"
  expected = """
    Terrain: 6 x 3 cells of 250 m, highest at 0,0 (61.5 m)
    Coverage at 10 m above the ground: 88.9% clear, 5.6% partially obstructed, 5.6% blocked

    #  Site  Role         Cell  Ground  Antenna
    1  Knob  transmitter  0,0   61.5 m   20.5 m
    2  Farm  receiver     5,0    8.0 m   11.0 m
    3  Dike  receiver     5,2   -6.2 m    5.5 m

    Links at 915 MHz, which need 60% of the first Fresnel zone:
    From  To     Length  Class                 Worst cell       At     Gap    Zone  Clearance
    Knob  Farm  1.25 km  partially obstructed  3,0         0.75 km   2.9 m   9.9 m      29.0%
    Knob  Dike  1.35 km  clear                 3,1         0.81 km  17.6 m  10.3 m     170.6%
    Farm  Dike  0.50 km  clear                 5,2         0.38 km   8.4 m   5.4 m     154.5%

    """
  expect_file_report(file, "-f 915 -t Knob,0,0,20.5 -r Farm,5,0,11 -r Dike,5,2,5.5", expected)
}

test "a file may have a byte-order mark, CR line ends and its keys in any order" with scenarios {
  file = "\u{feff}cellsize 0.1\rnrows 2.0\rncols 4\r\ryllcorner 0.1\rxllcorner 0.1\r"
    + "nodata_value 0\r7 9.5 -0.0 8\r9.5 6 5 4"
  expected = """
    Terrain: 4 x 2 cells of 0.1 m, highest at 1,0 (9.5 m)
    Coverage at 10 m above the ground: 0.0% clear, 0.0% partially obstructed, 87.5% blocked, 12.5% unknown

    #  Site  Role      Cell  Ground  Antenna
    1  Hut   receiver  3,0    8.0 m    4.0 m

    """
  expect_file_report(file, "-f 146 -r Hut,0.4E,0.2N,4", expected)
}

test "a file that's wrapped unevenly into ncols lines is read" with scenarios {
  expected = """
    Terrain: 4 x 3 cells of 100 m, highest at 0,1 (50.0 m)
    Coverage at 10 m above the ground: 66.7% clear, 0.0% partially obstructed, 33.3% blocked

    #  Site  Role         Cell  Ground  Antenna
    1  A     transmitter  2,0    0.0 m   12.0 m
    2  B     receiver     2,2    0.0 m    9.0 m

    Links at 915 MHz, which need 60% of the first Fresnel zone:
    From  To   Length  Class    Worst cell       At      Gap   Zone  Clearance
    A     B   0.20 km  blocked  2,1         0.10 km  -39.5 m  4.0 m    -976.0%

    """
  file = header(4, 3, cell_size: 100) + "0 0 0\n0 50 50\n50 50 0 0\n0 0\n"
  expect_file_report(file, "-f 915 -t A,2,0,12 -r B,2,2,9", expected)
}

test "generated heights give the same report and map from a file" (seed: u64, width: SmallSide)
    with scenarios {
  map = Grid { width, height: 7 }
  landscape = Landscape {
    seed,
    relief: 500.0,
    ridge_spacing: 8000.0,
    ridges: 70.0,
    roughness: 50.0,
  }

  ground = terrain.generate(landscape, map, 200.0)
  heights = List.filled_by(map.cell_count(), index => "{ground.height(map.cell_at(index))}")
  file = header(width, 7, cell_size: 200) + heights.join(" ")
  hills = "-o hills.ppm --seed {seed} --width {width} --height 7 --cell-size 200"
  options = "-f 146 --no-marks -t a,0,0,30 -r b,{width - 1},6,5 -r c,{width / 2},3,20"
  with_tool(() => {
    write_file("hills.asc", file)
    from_file = run_command("{on_file} {options}")
    expect from_file.exit_code == 0 and from_file == run_command("{hills} {options}")
    expect read_file_bytes("map.ppm") == read_file_bytes("hills.ppm")
  })
}

test "a site that's given in coordinates stands in the cell that holds them" with scenarios {
  file = """
    ncols 5
    nrows 3
    xllcenter 500000
    yllcenter 4100000
    cellsize 100
    NODATA_value -9999
    240 231 226 221 210
    228 222 219 228 207
    215 214 211 209 204

    """
  expected = """
    Terrain: 5 x 3 cells of 100 m, highest at 0,0 (240.0 m)
    Coverage at 5 m above the ground: 86.7% clear, 6.7% partially obstructed, 6.7% blocked

    #  Site    Role         Cell   Ground  Antenna
    1  Knob    transmitter  0,0   240.0 m   12.5 m
    2  School  receiver     4,1   207.0 m    9.0 m
    3  Barn    receiver     0,2   215.0 m    3.5 m
    4  Shed    receiver     3,2   209.0 m    4.0 m

    Links at 2400 MHz, which need 60% of the first Fresnel zone:
    From    To       Length  Class    Worst cell       At     Gap   Zone  Clearance
    Knob    School  0.41 km  blocked  3,1         0.31 km  -1.1 m  3.1 m     -36.3%
    Knob    Barn    0.20 km  clear    0,2         0.15 km   5.4 m  2.1 m     253.8%
    Knob    Shed    0.36 km  clear    3,2         0.30 km   6.7 m  2.4 m     276.3%
    School  Barn    0.41 km  blocked  3,1         0.10 km  -6.6 m  3.1 m    -213.3%
    School  Shed    0.14 km  clear    3,2         0.10 km   5.5 m  1.9 m     285.4%
    Barn    Shed    0.30 km  clear    1,2         0.10 km   2.7 m  2.9 m      92.3%

    """
  sites = "-t Knob,500000E,4100200N,12.5 -r School,500350E,4100050N,9"
    + " -r Barn,499950E,4099950N,3.5 -r Shed,3,2,4"
  expect_file_report(file, "-f 2400 --receiver-height 5 {sites}", expected)
}

// Holes

test "a link across a hole is unknown, unless known ground blocks it" with scenarios {
  file = header(9, 1, cell_size: 200, no_data: -9999) + "100 110 80 -9999.0 85 -9999 131 -9999 70\n"
  expected = """
    Terrain: 9 x 1 cells of 200 m, highest at 6,0 (131.0 m)
    Coverage at 10 m above the ground: 22.2% clear, 0.0% partially obstructed, 22.2% blocked, 55.6% unknown

    #  Site    Role         Cell   Ground  Antenna
    1  Knob    transmitter  0,0   100.0 m   21.5 m
    2  Near    receiver     2,0    80.0 m   30.0 m
    3  Over    receiver     4,0    85.0 m    2.0 m
    4  Behind  receiver     8,0    70.0 m    5.5 m

    Links at 915 MHz, which need 60% of the first Fresnel zone:
    From  To       Length  Class    Worst cell       At      Gap   Zone  Clearance
    Knob  Near    0.40 km  clear    1,0         0.20 km    5.7 m  5.7 m     100.4%
    Knob  Over    0.80 km  unknown
    Knob  Behind  1.60 km  blocked  6,0         1.20 km  -44.0 m  9.9 m    -444.1%
    Near  Over    0.40 km  unknown
    Near  Behind  1.20 km  blocked  6,0         0.80 km  -44.0 m  9.3 m    -471.0%
    Over  Behind  0.80 km  blocked  6,0         0.40 km  -49.8 m  8.1 m    -614.7%

    """
  sites = "-t Knob,0,0,21.5 -r Near,2,0,30 -r Over,4,0,2 -r Behind,8,0,5.5"
  expect_file_report(file, "-f 915 {sites}", expected)
}

test "a slanting link is unknown if a hole has any share in its ground" with scenarios {
  heights = """
    52 50 50 50 50
    50 32767 50 50 50
    50 50 50 50 50

    """
  file = header(5, 3, cell_size: 110, no_data: 32767) + heights
  expected = """
    Terrain: 5 x 3 cells of 110 m, highest at 0,0 (52.0 m)
    Coverage at 3 m above the ground: 53.3% clear, 40.0% partially obstructed, 0.0% blocked, 6.7% unknown

    #  Site   Role         Cell  Ground  Antenna
    1  West   transmitter  0,0   52.0 m   30.5 m
    2  East   transmitter  4,2   50.0 m    3.0 m
    3  Top    receiver     4,0   50.0 m   13.0 m
    4  Slant  receiver     3,1   50.0 m   11.0 m
    5  South  receiver     0,2   50.0 m    9.0 m

    Links at 146 MHz, which need 60% of the first Fresnel zone:
    From   To      Length  Class                 Worst cell       At     Gap    Zone  Clearance
    West   East   0.49 km  unknown
    West   Top    0.44 km  clear                 3,0         0.31 km  18.6 m  13.6 m     136.7%
    West   Slant  0.35 km  unknown
    West   South  0.22 km  clear                 0,2         0.17 km  14.1 m   8.8 m     160.9%
    East   Top    0.22 km  partially obstructed  4,2         0.04 km   4.9 m   8.3 m      58.7%
    East   Slant  0.16 km  clear                 4,2         0.03 km   4.7 m   7.3 m      64.2%
    East   South  0.44 km  partially obstructed  3,2         0.11 km   4.5 m  13.0 m      34.5%
    Top    Slant  0.16 km  clear                 3,1         0.08 km  11.9 m   8.9 m     133.8%
    Top    South  0.49 km  unknown
    Slant  South  0.35 km  unknown

    """
  sites = "-t West,0,0,30.5 -t East,4,2,3 -r Top,4,0,13 -r Slant,3,1,11 -r South,0,2,9"
  expect_file_report(file, "-f 146 --receiver-height 3 {sites}", expected)
}

test "a hole makes only the links that cross it unknown" with scenarios {
  heights = """
    240 231 226 221 210 204
    232 226 222 219 212 206
    228 222 -9999 214 207 203
    215 214 211 209 204 201

    """
  file = header(6, 4, cell_size: 100, corner: (499_950, 4_099_950), no_data: -9999) + heights
  expected = """
    Terrain: 6 x 4 cells of 100 m, highest at 0,0 (240.0 m)
    Coverage at 10 m above the ground: 75.0% clear, 0.0% partially obstructed, 0.0% blocked, 25.0% unknown

    #  Site    Role         Cell   Ground  Antenna
    1  Knob    transmitter  0,0   240.0 m   12.0 m
    2  School  receiver     4,2   207.0 m    8.0 m
    3  Farm    receiver     3,3   209.0 m    6.0 m

    Links at 915 MHz, which need 60% of the first Fresnel zone:
    From    To       Length  Class    Worst cell       At    Gap   Zone  Clearance
    Knob    School  0.45 km  clear    3,2         0.34 km  7.7 m  5.2 m     147.8%
    Knob    Farm    0.42 km  unknown
    School  Farm    0.14 km  clear    3,3         0.08 km  6.9 m  3.4 m     203.5%

    """
  sites = "-t Knob,0,0,12 -r School,500350E,4100050N,8 -r Farm,3,3,6"
  expect_file_report(file, "-f 915 {sites}", expected)
}

test "one hole is enough for a fourth share, even if that rounds to nothing" with scenarios {
  file = header(50, 50, cell_size: 30, no_data: 9) + "9{" 0".repeat(2499)}"
  with_tool(() => {
    write_file("hills.asc", file)
    expect run_command("{on_file} -f 915").stdout.ends_with(" 100.0% blocked, 0.0% unknown\n")
  })
}
