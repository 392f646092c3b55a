// The hills' settings and their defaults, and what may be repeated. See also refusals.tests.
import server/scenarios { run_command }
import ../main { plain, with_tool }

test "each terrain setting changes the terrain" with scenarios {
  base = "-o map.ppm -f 915 --width 8 --height 8 -r a,3,4,5"
  change = each("--seed 2", "--relief 9", "--ridge-spacing 70", "--ridges 5", "--roughness 90")
  with_tool(() => {
    changed = run_command("{base} {change}")
    expect changed.exit_code == 0 and changed.stdout != run_command(base).stdout
  })
}

test "the hills' defaults are the ones that --help gives" with scenarios {
  // Each side is tried with the other one short, to keep the map small.
  (short_side, option, value) = each(
    ("--height 2", "--width", 640),
    ("--width 2", "--height", 480),
    ("--height 2", "--cell-size", 30),
    ("--height 2", "--seed", 1),
    ("--height 2", "--relief", 500),
    ("--height 2", "--ridge-spacing", 8000),
    ("--height 2", "--ridges", 70),
    ("--height 2", "--roughness", 50),
  )
  base = "-o map.ppm -f 915 -r a,1,1,5 {short_side}"
  with_tool(() => {
    expect run_command("{base} {option} {value}") == run_command(base)
    expect run_command("--help").stdout
      .lines()
      .any(line => line.starts_with("  {option} ") and line.contains("({value} by default)"))
  })
}

test "sites and flags may be repeated" with scenarios {
  sites = "-t a,0,1,9 --transmitter b,9,1,9 -r c,20,1,9 --receiver=d,40,1,9"
  with_tool(() => {
    once = run_command("{plain} {sites} --masts --no-marks")
    expect once.exit_code == 0 and once.stdout.contains("\n4  d ")
    expect run_command("{plain} --masts --no-marks {sites} --masts --no-marks") == once
  })
}
