// The sites, numbers, links and crosses that are drawn over the map.
import server/scenarios { CommandResult, run_command }
import ../main { amber, gray, green, map_pixel, with_tool }

test "the map shows the sites and links, unless --no-marks is given" with scenarios {
  // From the tower, Farm is clear, and Mill partially obstructed with its worst point halfway.
  options = "-o map.ppm --relief 0 --width 60 --height 40 --cell-size 400 -f 299.792458"
  sites = "-t Tower,5,5,40 -r Farm,5,35,140 -r Mill,55,5,40 -r Pit,55,35,0"
  (white, red) = ([255, 255, 255], [214, 24, 40])
  marked = [
    (1, 9, white),    // The foot of the tower.
    (55, 35, white),  // Pit's dot.
    (5, 20, white),   // The line to Farm.
    (20, 5, red),     // A dash on the way to Mill.
    (33, 8, red),     // A tip of its cross.
  ]

  with_tool(() => {
    with_marks = run_command("{options} {sites}")
    for (x, y, color) in marked { expect map_pixel(x, y, 60, 40) == color }

    expect run_command("{options} {sites} --no-marks") == with_marks
    for (x, y, _) in marked { expect [green, amber, gray].has(map_pixel(x, y, 60, 40)) }
  })
}

test "a number with crosses on every side goes where it hides none" with scenarios {
  expected = """
    Terrain: 120 x 90 cells of 30 m, highest at 0,0 (0.0 m)
    Coverage at 10 m above the ground: 100.0% clear, 0.0% partially obstructed, 0.0% blocked

    #  Site  Role         Cell    Ground  Antenna
    1  A     transmitter  84,24    0.0 m   10.0 m
    2  B     receiver     114,87   0.0 m    3.0 m
    3  C     receiver     21,2     0.0 m    2.0 m
    4  D     receiver     8,25     0.0 m    5.0 m

    Links at 915 MHz, which need 60% of the first Fresnel zone:
    From  To   Length  Class                 Worst cell       At    Gap    Zone  Clearance
    A     B   2.09 km  partially obstructed  107,72      1.61 km  4.6 m  11.1 m      41.4%
    A     C   2.00 km  partially obstructed  32,6        1.66 km  3.3 m   9.6 m      34.5%
    A     D   2.28 km  partially obstructed  33,25       1.52 km  6.6 m  12.9 m      51.2%
    B     C   3.78 km  partially obstructed  59,37       2.24 km  2.2 m  17.3 m      12.7%
    B     D   3.68 km  partially obstructed  74,64       1.40 km  3.6 m  16.9 m      21.1%
    C     D   0.79 km  partially obstructed  17,9        0.23 km  2.9 m   7.3 m      39.1%

    """
  options = "-o map.ppm -f 915 --width 120 --height 90 --relief 0"
  sites = "-t A,84,24,10 -r B,114,87,3 -r C,21,2,2 -r D,8,25,5"
  with_tool(() => {
    expect run_command("{options} {sites}") == CommandResult { stdout: expected }

    // A whole cross has 33 red pixels in its square of 7 x 7.
    square = List.filled_by(49, index => map_pixel(29 + index % 7, 3 + index / 7, 120, 90))
    expect square.count(pixel => pixel == [214, 24, 40]) == 33
  })
}
