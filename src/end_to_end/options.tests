// The hills' settings and their defaults, and how options may be given. See also refusals.tests.
import server/scenarios { CommandResult, read_file_bytes, run_command }
import ../main { plain, with_tool }

test "each terrain setting changes the terrain" with scenarios {
  base = "-o map.ppm -f 915 --width 8 --height 8 -r a,3,4,5"
  change = each("--seed 2", "--relief 9", "--ridge-spacing 70", "--ridges 5", "--roughness 90")
  with_tool(() => {
    changed = run_command("{base} {change}")
    expect changed.exit_code == 0 and changed.stdout != run_command(base).stdout
  })
}

test "the hills' defaults are the ones that --help gives" with scenarios {
  // Each side is tried with the other one short, to keep the map small.
  (short_side, option, value) = each(
    ("--height 2", "--width", 640),
    ("--width 2", "--height", 480),
    ("--height 2", "--cell-size", 30),
    ("--height 2", "--seed", 1),
    ("--height 2", "--relief", 500),
    ("--height 2", "--ridge-spacing", 8000),
    ("--height 2", "--ridges", 70),
    ("--height 2", "--roughness", 50),
  )
  base = "-o map.ppm -f 915 -r a,1,1,5 {short_side}"
  with_tool(() => {
    expect run_command("{base} {option} {value}") == run_command(base)
    expect run_command("--help").stdout
      .lines()
      .any(line => line.starts_with("  {option} ") and line.contains("({value} by default)"))
  })
}

test "a run needs only the map's name and a frequency" with scenarios {
  expected = """
    Terrain: 640 x 480 cells of 30 m, highest at 294,362 (424.3 m)
    Coverage at 10 m above the ground: 0.0% clear, 0.0% partially obstructed, 100.0% blocked

    """
  with_tool(() => {
    expect run_command("-o map.ppm -f 915") == CommandResult { stdout: expected }
    expect read_file_bytes("map.ppm") is not none
  })
}

test "all the hills' settings apply together, however the options are spelled" with scenarios {
  expected = """
    Terrain: 14 x 10 cells of 150 m, highest at 8,0 (133.3 m)
    Coverage at 10 m above the ground: 62.1% clear, 22.1% partially obstructed, 15.7% blocked

    #  Site  Role         Cell   Ground  Antenna
    1  Knob  transmitter  3,2    85.9 m   18.0 m
    2  Barn  receiver     12,8  115.4 m    7.0 m
    3  Mill  receiver     10,1  100.4 m   11.0 m

    Links at 440 MHz, which need 80% of the first Fresnel zone:
    From  To     Length  Class                 Worst cell       At     Gap    Zone  Clearance
    Knob  Barn  1.62 km  clear                 11,7        1.51 km  13.0 m   8.5 m     153.3%
    Knob  Mill  1.06 km  partially obstructed  8,1         0.76 km   2.6 m  12.1 m      21.0%
    Barn  Mill  1.09 km  blocked               11,3        0.78 km  -0.5 m  12.3 m      -4.4%

    Heights for a clear link, raising one end only:
    From  To    From's antenna  To's antenna
    Knob  Mill          43.1 m        21.1 m
    Barn  Mill          63.3 m        25.6 m

    """
  hills = "--width 14 --height=10 --cell-size 150 --seed 12 --relief 220 --ridge-spacing 1800"
    + " --ridges 35 --roughness=65"
  sites = "--receiver Barn,12,8,7 --transmitter=Knob,3,2,18 -r Mill,10,1,11"
  with_tool(() => {
    expect run_command("--out map.ppm -f440 {hills} --clearance 80 --masts {sites} --masts")
      == CommandResult { stdout: expected }
    expect read_file_bytes("map.ppm") is not none
  })
}

test "sites and flags may be repeated" with scenarios {
  sites = "-t a,0,1,9 --transmitter b,9,1,9 -r c,20,1,9 --receiver=d,40,1,9"
  with_tool(() => {
    once = run_command("{plain} {sites} --masts --no-marks")
    expect once.exit_code == 0 and once.stdout.contains("\n4  d ")
    expect run_command("{plain} --masts --no-marks {sites} --masts --no-marks") == once
  })
}
