// The antenna heights that --masts adds to the report.
import server/scenarios { CommandResult, read_file_bytes, run_command, write_file }
import ../main { expect_file_report, expect_report, header, on_file, with_tool }
import ../terrain { Percent }

test "--help lists --masts" with scenarios {
  with_tool(() => { expect run_command("--help").stdout.contains("\n  --masts ") })
}

test "--masts has a row for each link that's blocked or partially obstructed" with scenarios {
  heights = """
    240 231 226 221 210 204 199
    232 226 229 224 212 206 201
    228 222 241 218 207 203 209
    215 214 221 209 204 201 198

    """
  file = header(7, 4, cell_size: 250, corner: (499_950, 4_099_950)) + heights
  expected = """
    Terrain: 7 x 4 cells of 250 m, highest at 2,2 (241.0 m)
    Coverage at 10 m above the ground: 78.6% clear, 14.3% partially obstructed, 7.1% blocked

    #  Site    Role         Cell   Ground  Antenna
    1  Knob    transmitter  0,0   240.0 m   12.0 m
    2  School  receiver     4,2   207.0 m    8.0 m
    3  Farm    receiver     3,3   209.0 m    6.0 m
    4  Mill    receiver     6,0   199.0 m    9.0 m

    Links at 915 MHz, which need 60% of the first Fresnel zone:
    From    To       Length  Class                 Worst cell       At      Gap    Zone  Clearance
    Knob    School  1.12 km  partially obstructed  3,2         0.84 km    3.2 m   8.3 m      39.0%
    Knob    Farm    1.06 km  blocked               2,2         0.71 km  -13.7 m   8.8 m    -155.7%
    Knob    Mill    1.50 km  clear                 3,0         0.75 km    9.0 m  11.1 m      80.8%
    School  Farm    0.35 km  clear                 3,3         0.20 km    6.9 m   5.3 m     128.7%
    School  Mill    0.71 km  clear                 5,1         0.35 km    5.5 m   7.6 m      72.1%
    Farm    Mill    1.06 km  partially obstructed  5,1         0.71 km    4.3 m   8.8 m      49.1%

    Heights for a clear link, raising one end only:
    From  To      From's antenna  To's antenna
    Knob  School          19.0 m        10.8 m
    Knob  Farm            68.9 m        34.5 m
    Farm  Mill             8.9 m        10.5 m

    """
  sites = "-t Knob,0,0,12 -r School,501100E,4100400N,8 -r Farm,3,3,6 -r Mill,6,0,9"
  expect_file_report(file, "-f 915 --masts {sites}", expected)
}

test "a blocked link on generated hills has a height for each end" with scenarios {
  expected = """
    Terrain: 12 x 9 cells of 400 m, highest at 1,1 (375.8 m)
    Coverage at 10 m above the ground: 70.4% clear, 4.6% partially obstructed, 25.0% blocked

    #  Site  Role         Cell   Ground  Antenna
    1  Knob  transmitter  2,2   302.9 m    6.0 m
    2  Farm  receiver     0,6   217.6 m    5.0 m

    Links at 915 MHz, which need 60% of the first Fresnel zone:
    From  To     Length  Class    Worst cell       At      Gap    Zone  Clearance
    Knob  Farm  1.79 km  blocked  1,4         0.89 km  -80.9 m  12.1 m    -668.4%

    Heights for a clear link, raising one end only:
    From  To    From's antenna  To's antenna
    Knob  Farm         182.4 m       240.1 m

    """
  options = "-f 915 --width 12 --height 9 --cell-size 400 --seed 7 --masts --no-marks"
  expect_report(options, "-t Knob,2,2,6 -r Farm,0,6,5", expected)
}

const two_ridges = header(11, 1, cell_size: 500, corner: (499_950, 4_099_950))
  + "100 113 100 100 100 131.03 100 100 100 100 101\n"

test "a mast has to clear every ridge, and not only today's worst point" with scenarios {
  expected = """
    Terrain: 11 x 1 cells of 500 m, highest at 5,0 (131.0 m)
    Coverage at 10 m above the ground: 18.2% clear, 9.1% partially obstructed, 72.7% blocked

    #  Site  Role         Cell   Ground  Antenna
    1  West  transmitter  0,0   100.0 m   10.1 m
    2  East  receiver     10,0  101.0 m   11.4 m

    Links at 2400 MHz, which need 60% of the first Fresnel zone:
    From  To     Length  Class    Worst cell       At      Gap    Zone  Clearance
    West  East  5.00 km  blocked  5,0         2.50 km  -20.1 m  12.5 m    -161.3%

    Heights for a clear link, raising one end only:
    From  To    From's antenna  To's antenna
    West  East          65.4 m        84.5 m

    """
  expect_file_report(two_ridges, "-f 2400 --masts -t West,0,0,10.1 -r East,10,0,11.4", expected)
}

test "--masts prints nothing more once every link is clear" with scenarios {
  expected = """
    Terrain: 11 x 1 cells of 500 m, highest at 5,0 (131.0 m)
    Coverage at 10 m above the ground: 18.2% clear, 9.1% partially obstructed, 72.7% blocked

    #  Site  Role         Cell   Ground  Antenna
    1  West  transmitter  0,0   100.0 m   10.1 m
    2  East  receiver     10,0  101.0 m   84.5 m

    Links at 2400 MHz, which need 60% of the first Fresnel zone:
    From  To     Length  Class  Worst cell       At    Gap   Zone  Clearance
    West  East  5.00 km  clear  1,0         0.50 km  4.5 m  7.5 m      60.1%

    """
  expect_file_report(two_ridges, "-f 2400 --masts -t West,0,0,10.1 -r East,10,0,84.5", expected)
}

test "--masts follows --clearance, for receivers below sea level too" with scenarios {
  file = header(5, 1, cell_size: 200, corner: (499_950, 4_099_950)) + "-20 -14 3 -11 -18\n"
  expected = """
    Terrain: 5 x 1 cells of 200 m, highest at 2,0 (3.0 m)
    Coverage at 10 m above the ground: 0.0% clear, 0.0% partially obstructed, 100.0% blocked

    #  Site  Role      Cell   Ground  Antenna
    1  Dock  receiver  0,0   -20.0 m    4.0 m
    2  Camp  receiver  4,0   -18.0 m    2.4 m

    Links at 440 MHz, which need 0% of the first Fresnel zone:
    From  To     Length  Class    Worst cell       At      Gap    Zone  Clearance
    Dock  Camp  0.80 km  blocked  2,0         0.40 km  -18.8 m  11.7 m    -161.2%

    Heights for a clear link, raising one end only:
    From  To    From's antenna  To's antenna
    Dock  Camp          41.7 m        40.1 m

    """
  sites = "-r Dock,0,0,4 -r Camp,4,0,2.4"
  expect_file_report(file, "-f 440 --clearance 0 --masts {sites}", expected)
}

test "no mast at the far end clears an antenna that's on the ground" with scenarios {
  expected = """
    Terrain: 21 x 1 cells of 1000 m, highest at 0,0 (0.0 m)
    Coverage at 10 m above the ground: 23.8% clear, 76.2% partially obstructed, 0.0% blocked

    #  Site   Role         Cell  Ground  Antenna
    1  Tower  transmitter  0,0    0.0 m   90.0 m
    2  Truck  receiver     20,0   0.0 m    0.0 m

    Links at 146 MHz, which need 60% of the first Fresnel zone:
    From   To       Length  Class                 Worst cell        At    Gap   Zone  Clearance
    Tower  Truck  20.00 km  partially obstructed  20,0        20.00 km  0.0 m  0.1 m       0.0%

    Heights for a clear link, raising one end only:
    From   To     From's antenna  To's antenna
    Tower  Truck            none        49.1 m

    """
  options = "-f 146 --width 21 --height 1 --cell-size 1000 --relief 0 --masts"
  expect_report(options, "-t Tower,0,0,90 -r Truck,20,0,0", expected)
}

test "a blocked link across a hole has unknown masts, and an unknown link has no row"
    with scenarios {
  file = header(5, 1, cell_size: 200, no_data: 9) + "0 40 0 9 0\n"
  expected = """
    From  To  From's antenna  To's antenna
    a     b           72.1 m        72.1 m
    a     c          unknown       unknown

    """
  with_tool(() => {
    write_file("hills.asc", file)
    printed = run_command("{on_file} -f 299.792458 --masts -r a,0,0,20 -r b,2,0,20 -r c,4,0,20")
    expect printed.stdout.contains("km  unknown\n") and printed.stdout.ends_with(expected)
  })
}

test "a hole behind the ridge that blocks a link makes its masts unknown" with scenarios {
  expected = """
    Terrain: 5 x 1 cells of 100 m, highest at 1,0 (21.0 m)
    Coverage at 10 m above the ground: 40.0% clear, 0.0% partially obstructed, 40.0% blocked, 20.0% unknown

    #  Site  Role         Cell  Ground  Antenna
    1  A     transmitter  0,0    0.0 m   20.0 m
    2  B     receiver     4,0    0.0 m   20.0 m

    Links at 915 MHz, which need 60% of the first Fresnel zone:
    From  To   Length  Class    Worst cell       At     Gap   Zone  Clearance
    A     B   0.40 km  blocked  1,0         0.10 km  -1.0 m  5.0 m     -20.3%

    Heights for a clear link, raising one end only:
    From  To  From's antenna  To's antenna
    A     B          unknown       unknown

    """
  file = header(5, 1, cell_size: 100, no_data: -9999) + "0\n21\n-9999\n0\n0\n"
  expect_file_report(file, "-f 915 -t A,0,0,20 -r B,4,0,20 --masts", expected)
}

test "a path that misses the file's holes can have none, and never unknown" with scenarios {
  expected = """
    Terrain: 5 x 3 cells of 5000 m, highest at 1,0 (80.0 m)
    Coverage at 10 m above the ground: 6.7% clear, 40.0% partially obstructed, 46.7% blocked, 6.7% unknown

    #  Site   Role         Cell  Ground  Antenna
    1  Tower  transmitter  0,0    0.0 m   40.0 m
    2  Truck  receiver     0,2    0.0 m    0.0 m
    3  Farm   receiver     4,0    0.0 m   10.0 m

    Links at 50 MHz, which need 60% of the first Fresnel zone:
    From   To       Length  Class                 Worst cell        At      Gap     Zone  Clearance
    Tower  Truck  10.00 km  partially obstructed  0,2         10.00 km    0.0 m    0.2 m       0.0%
    Tower  Farm   20.00 km  blocked               1,0          5.00 km  -51.9 m  149.9 m     -34.7%
    Truck  Farm   22.36 km  blocked               1,2          5.99 km   -3.1 m  162.2 m      -2.0%

    Heights for a clear link, raising one end only:
    From   To     From's antenna  To's antenna
    Tower  Truck            none       139.5 m
    Tower  Farm          unknown       unknown
    Truck  Farm         1235.9 m          none

    """
  file = header(5, 3, cell_size: 5000, no_data: -9999) + "0 80 -9999 0 0\n0 0 0 0 0\n0 0 0 0 0\n"
  expect_file_report(file, "-f 50 -t Tower,0,0,40 -r Truck,0,2,0 -r Farm,4,0,10 --masts", expected)
}

type Position = Int where 0 <= it < 8

// A generated place for a site.
data Pin { x: Position, y: Position, height: u8 }

// These heights have hundredths, so they're often between two figures.
fn Pin.option(self, name: Str, height: Str? = none) -> Text {
  given = "{F64(@height) / 20.0}"
  "-r {name},{@x},{@y},{height else given}"
}

const small_hills = "-o map.ppm -f 146 --width 8 --height 8 --cell-size 400"

test "a printed height makes its link clear, and a tenth less doesn't" (
  seed: u64,
  a: Pin,
  b: Pin,
  required: Percent,
) with scenarios {
  options = "{small_hills} --seed {seed} --clearance {required}"
  with_tool(() => {
    printed = run_command("{options} --masts {a.option("a")} {b.option("b")}").stdout
    expect printed.contains("Heights") != printed.contains("km  clear")
    (_, some(section)) = printed.cut_text("To's antenna\n") else return

    figures = section.words().filter(word => word != "m")[2..]
    expect figures.size == 2
    for end, figure in figures {
      meters = if figure == "none" { 100_000.1 } else { figure.to_float() else panic("a figure") }
      for (height, is_clear) in [(meters, true), (meters - 0.1, false)] {
        if height > 100_000.05 { continue }
        text = height.to_fixed(1)
        sites = if end == 0 {
          "{a.option("a", text)} {b.option("b")}"
        } else {
          "{a.option("a")} {b.option("b", text)}"
        }

        retried = run_command("{options} {sites}")
        expect retried.exit_code == 0 and retried.stdout.contains("km  clear") == is_clear
      }
    }
  })
}

test "--masts changes nothing in the map or in the rest of the report" (seed: u64, a: Pin, b: Pin)
    with scenarios {
  command = "{small_hills} --seed {seed} -t Knob,3,4,20 {a.option("a")} {b.option("b")}"
  with_tool(() => {
    without = run_command(command)
    map = read_file_bytes("map.ppm") else panic("the map wasn't written")
    write_file("map.ppm", "")
    asked = run_command("{command} --masts")
    (rest, _) = asked.stdout.cut_text("\nHeights for a clear link")
    expect CommandResult { ..asked, stdout: rest } == without
    expect read_file_bytes("map.ppm") == map
  })
}
