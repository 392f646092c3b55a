// The table of links, with each one's class and worst point.
import server/scenarios { CommandResult, run_command }
import ../main { expect_file_report, expect_report, header, plain, with_tool }

// Rows and classes

test "the table has every pair of sites, with its class and its worst point" with scenarios {
  // Halfway along 2, 16 and 18 km, the zone's radius is 22.4, 63.2 and 67.1 m, and the earth's
  // bulge is 0.06, 3.8 and 4.8 m.
  expected = """
    Terrain: 41 x 3 cells of 1000 m, highest at 0,0 (0.0 m)
    Coverage at 10 m above the ground: 5.7% clear, 72.4% partially obstructed, 22.0% blocked

    #  Site   Role         Cell  Ground  Antenna
    1  Tower  transmitter  0,1    0.0 m   20.0 m
    2  Farm   receiver     2,1    0.0 m   20.0 m
    3  Mill   receiver     18,1   0.0 m   20.0 m
    4  Far    receiver     40,1   0.0 m   20.0 m

    Links at 299.792458 MHz, which need 60% of the first Fresnel zone:
    From   To      Length  Class                 Worst cell        At     Gap     Zone  Clearance
    Tower  Farm   2.00 km  clear                 1,1          1.00 km  19.9 m   22.4 m      89.1%
    Tower  Mill  18.00 km  partially obstructed  9,1          9.00 km  15.2 m   67.1 m      22.7%
    Tower  Far   40.00 km  blocked               20,1        20.00 km  -3.5 m  100.0 m      -3.6%
    Farm   Mill  16.00 km  partially obstructed  10,1         8.00 km  16.2 m   63.2 m      25.6%
    Farm   Far   38.00 km  blocked               21,1        19.00 km  -1.2 m   97.5 m      -1.3%
    Mill   Far   22.00 km  partially obstructed  29,1        11.00 km  12.9 m   74.2 m      17.3%

    """
  sites = "-r Farm,2,1,20 -t Tower,0,1,20 -r Mill,18,1,20 -r Far,40,1,20"
  with_tool(() => {
    expect run_command("{plain} {sites}") == CommandResult { stdout: expected }
  })
}

test "a report has no empty table" with scenarios {
  summary = """
    Terrain: 41 x 3 cells of 1000 m, highest at 0,0 (0.0 m)
    Coverage at 10 m above the ground: 0.0% clear, 0.0% partially obstructed, 100.0% blocked

    """
  with_tool(() => {
    expect run_command(plain) == CommandResult { stdout: summary }
    expect not run_command("{plain} -r a,0,1,20").stdout.contains("Links")
  })
}

test "two transmitters have a link, which is clear if they share a cell" with scenarios {
  expected = """
    Links at 299.792458 MHz, which need 75% of the first Fresnel zone:
    From  To     Length  Class  Worst cell  At  Gap  Zone  Clearance
    Low   High  0.00 km  clear  none

    """
  with_tool(() => {
    expect run_command("{plain} --clearance 75 -t Low,3,1,0 -t High,3,1,9").stdout
      .ends_with(expected)
  })
}

test "--clearance sets how much of the zone a link needs" with scenarios {
  hop = "{plain} -t Tower,0,1,20 -r Mill,18,1,20"
  with_tool(() => {
    expect run_command("{hop} --clearance 22").stdout.contains("km  clear")
    expect run_command("{hop} --clearance 23").stdout.contains("km  partially obstructed")
  })
}

// Worst points

test "a ridge that rises over the sight line blocks the link, and is its worst point"
    with scenarios {
  expected = """
    Terrain: 3 x 1 cells of 100 m, highest at 1,0 (260.0 m)
    Coverage at 10 m above the ground: 66.7% clear, 0.0% partially obstructed, 33.3% blocked

    #  Site  Role         Cell   Ground  Antenna
    1  A     transmitter  0,0   200.0 m   10.0 m
    2  B     receiver     2,0   200.0 m   10.0 m

    Links at 915 MHz, which need 60% of the first Fresnel zone:
    From  To   Length  Class    Worst cell       At      Gap   Zone  Clearance
    A     B   0.20 km  blocked  1,0         0.10 km  -50.0 m  4.0 m   -1235.4%

    """
  file = header(3, 1, cell_size: 100) + "200 260 200\n"
  expect_file_report(file, "-f 915 -t A,0,0,10 -r B,2,0,10", expected)
}

test "of two ridges that tie, the worst point is the one nearer the first site" with scenarios {
  expected = """
    Terrain: 7 x 1 cells of 170 m, highest at 2,0 (66.0 m)
    Coverage at 10 m above the ground: 57.1% clear, 0.0% partially obstructed, 42.9% blocked

    #  Site       Role         Cell  Ground  Antenna
    1  Bald Knob  transmitter  0,0   50.0 m   20.0 m
    2  Spare      transmitter  0,0   50.0 m    3.0 m
    3  Far Farm   receiver     6,0   50.0 m   20.0 m

    Links at 915 MHz, which need 60% of the first Fresnel zone:
    From       To         Length  Class                 Worst cell       At     Gap   Zone  Clearance
    Bald Knob  Spare     0.00 km  clear                 none
    Bald Knob  Far Farm  1.02 km  partially obstructed  2,0         0.34 km   4.0 m  8.6 m      46.2%
    Spare      Far Farm  1.02 km  blocked               2,0         0.34 km  -7.3 m  8.6 m     -85.3%

    """
  file = header(7, 1, cell_size: 170) + "50 50 66 50 66 50 50\n"
  sites = "-r 'Far Farm,6,0,20' -t 'Bald Knob,0,0,20' -t Spare,0,0,3"
  expect_file_report(file, "-f 915 {sites}", expected)
}

test "a handheld's worst point is a few meters from it" with scenarios {
  expected = """
    Terrain: 10 x 1 cells of 30 m, highest at 0,0 (0.0 m)
    Coverage at 1.5 m above the ground: 90.0% clear, 10.0% partially obstructed, 0.0% blocked

    #  Site    Role         Cell  Ground  Antenna
    1  Tower   transmitter  0,0    0.0 m   30.0 m
    2  Walker  receiver     9,0    0.0 m    1.5 m

    Links at 146 MHz, which need 60% of the first Fresnel zone:
    From   To       Length  Class                 Worst cell       At    Gap   Zone  Clearance
    Tower  Walker  0.27 km  partially obstructed  9,0         0.26 km  2.9 m  5.0 m      56.9%

    """
  options = "-f 146 --relief 0 --width 10 --height 1 --receiver-height 1.5"
  expect_report(options, "-t Tower,0,0,30 -r Walker,9,0,1.5", expected)
}

test "a handheld's worst point is found in a large cell" with scenarios {
  expected = """
    Terrain: 4 x 1 cells of 100 m, highest at 0,0 (0.0 m)
    Coverage at 1.5 m above the ground: 75.0% clear, 25.0% partially obstructed, 0.0% blocked

    #  Site    Role         Cell  Ground  Antenna
    1  Tower   transmitter  0,0    0.0 m   30.0 m
    2  Walker  receiver     3,0    0.0 m    1.5 m

    Links at 146 MHz, which need 60% of the first Fresnel zone:
    From   To       Length  Class                 Worst cell       At    Gap   Zone  Clearance
    Tower  Walker  0.30 km  partially obstructed  3,0         0.29 km  2.9 m  5.3 m      54.0%

    """
  options = "-f 146 --relief 0 --width 4 --height 1 --cell-size 100 --receiver-height 1.5"
  expect_report(options, "-t Tower,0,0,30 -r Walker,3,0,1.5", expected)
}

test "a hop between neighboring cells is worst near its lower antenna" with scenarios {
  expected = """
    Terrain: 2 x 1 cells of 300 m, highest at 0,0 (0.0 m)
    Coverage at 10 m above the ground: 50.0% clear, 50.0% partially obstructed, 0.0% blocked

    #  Site    Role         Cell  Ground  Antenna
    1  Walker  transmitter  1,0    0.0 m    1.5 m
    2  Tower   receiver     0,0    0.0 m   30.0 m

    Links at 146 MHz, which need 60% of the first Fresnel zone:
    From    To      Length  Class                 Worst cell       At    Gap   Zone  Clearance
    Walker  Tower  0.30 km  partially obstructed  1,0         0.01 km  2.9 m  5.3 m      54.0%

    """
  options = "-f 146 --relief 0 --width 2 --height 1 --cell-size 300"
  expect_report(options, "-t Walker,1,0,1.5 -r Tower,0,0,30", expected)
}

test "a slanting hop is worst near its lower antenna" with scenarios {
  expected = """
    Terrain: 4 x 4 cells of 100 m, highest at 0,0 (0.0 m)
    Coverage at 3 m above the ground: 100.0% clear, 0.0% partially obstructed, 0.0% blocked

    #  Site   Role         Cell  Ground  Antenna
    1  Tower  transmitter  0,0    0.0 m   30.0 m
    2  Van    receiver     3,2    0.0 m    3.0 m

    Links at 146 MHz, which need 60% of the first Fresnel zone:
    From   To    Length  Class  Worst cell       At    Gap   Zone  Clearance
    Tower  Van  0.36 km  clear  3,2         0.33 km  5.5 m  7.8 m      69.7%

    """
  options = "-f 146 --relief 0 --width 4 --height 4 --cell-size 100 --receiver-height 3"
  expect_report(options, "-t Tower,0,0,30 -r Van,3,2,3", expected)
}

test "the earth's bulge blocks a hop between two cells' centers" with scenarios {
  expected = """
    Terrain: 4 x 1 cells of 9000 m, highest at 0,0 (0.0 m)
    Coverage at 10 m above the ground: 25.0% clear, 50.0% partially obstructed, 25.0% blocked

    #  Site  Role         Cell  Ground  Antenna
    1  East  transmitter  3,0    0.0 m   11.0 m
    2  West  receiver     0,0    0.0 m   10.0 m

    Links at 915 MHz, which need 60% of the first Fresnel zone:
    From  To      Length  Class    Worst cell        At     Gap    Zone  Clearance
    East  West  27.00 km  blocked  1,0         13.82 km  -0.2 m  47.0 m      -0.5%

    """
  options = "-f 915 --relief 0 --width 4 --height 1 --cell-size 9000"
  expect_report(options, "-t East,3,0,11 -r West,0,0,10", expected)
}

test "an antenna on the ground is tested from a centimeter away" with scenarios {
  expected = """
    Terrain: 5 x 1 cells of 30 m, highest at 0,0 (0.0 m)
    Coverage at 0 m above the ground: 20.0% clear, 80.0% partially obstructed, 0.0% blocked

    #  Site   Role         Cell  Ground  Antenna
    1  Tower  transmitter  0,0    0.0 m   30.0 m
    2  Probe  receiver     4,0    0.0 m    0.0 m

    Links at 915 MHz, which need 60% of the first Fresnel zone:
    From   To      Length  Class                 Worst cell       At    Gap   Zone  Clearance
    Tower  Probe  0.12 km  partially obstructed  4,0         0.12 km  0.0 m  0.1 m       4.3%

    """
  options = "-f 915 --relief 0 --width 5 --height 1 --receiver-height 0"
  expect_report(options, "-t Tower,0,0,30 -r Probe,4,0,0", expected)
}

test "the map and the table find a handheld's worst point on hills" with scenarios {
  expected = """
    Terrain: 16 x 12 cells of 200 m, highest at 15,0 (290.0 m)
    Coverage at 1.5 m above the ground: 3.1% clear, 61.5% partially obstructed, 35.4% blocked

    #  Site    Role         Cell   Ground  Antenna
    1  Knob    transmitter  8,6   146.2 m   33.0 m
    2  Walker  receiver     12,3  203.2 m    1.5 m
    3  Farm    receiver     1,10  110.7 m   10.0 m

    Links at 146 MHz, which need 60% of the first Fresnel zone:
    From    To       Length  Class                 Worst cell       At      Gap    Zone  Clearance
    Knob    Walker  1.00 km  partially obstructed  12,3        0.98 km    2.9 m   6.8 m      43.2%
    Knob    Farm    1.61 km  blocked               4,8         0.92 km   -8.7 m  28.5 m     -30.7%
    Walker  Farm    2.61 km  blocked               4,8         1.90 km  -14.8 m  32.6 m     -45.4%

    """
  options = "-f 146 --width 16 --height 12 --cell-size 200 --seed 3 --receiver-height 1.5"
  expect_report(options, "-t Knob,8,6,33 -r Walker,12,3,1.5 -r Farm,1,10,10", expected)
}
