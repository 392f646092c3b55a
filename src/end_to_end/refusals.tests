// Each way that a run is refused or fails, with its message and its exit code.
import server/scenarios { CommandResult, read_file, read_file_bytes, run_command, write_file }
import ../main { header, on_file, plain, with_tool }

const small_header = header(3, 2, cell_size: 30, corner: (1000, 2000))
const small_file = "{small_header}10 11 12\n13 14 15\n"

fn expect_refusal(file: Str, options: Str, message: Str) {
  with_tool(() => {
    write_file("hills.asc", file)
    expect run_command("{on_file} -f 915 {options}")
      == CommandResult { exit_code: 2, stderr: "ridge-radio: {message}\n" }
    expect read_file_bytes("map.ppm") is none and read_file("hills.asc") == file
  })
}

// Options

test "a number that's out of range is refused" with scenarios {
  (option, value) = each(
    ("--frequency", "0"),
    ("--frequency", "nan"),
    ("--clearance", "101"),
    ("--clearance", "-1"),
    ("--width", "0"),
    ("--cell-size", "0"),
    ("--relief", "1e300"),
    ("--ridge-spacing", "0.01"),
  )
  frequency = if option == "--frequency" { "" } else { "-f 915 " }
  with_tool(() => {
    result = run_command("-o map.ppm {frequency}{option} {value}")
    expect result.exit_code == 2 and result.stdout == "" and result.stderr.contains(option)
    expect not result.stderr.contains("twice")
  })
}

fn repeat_refusal(option: Str) -> CommandResult {
  CommandResult { exit_code: 2, stderr: "ridge-radio: {option} was given twice (see --help)\n" }
}

test "a second frequency is refused" with scenarios {
  options = "-o map.ppm -f 146 --width 40 --height 2 --relief 0 -t A,0,0,5 -r B,39,0,5"
  with_tool(() => {
    expect run_command("{options} --frequency 915") == repeat_refusal("--frequency")
    expect read_file_bytes("map.ppm") is none
  })
}

test "a second elevation file is refused, and the first is left alone" with scenarios {
  tiles = "--elevations west.asc --elevations east.asc"
  west_tile = header(3, 1, cell_size: 100) + "200 260 200\n"
  out = each("west.asc", "map.ppm")
  with_tool(() => {
    write_file("west.asc", west_tile)
    write_file("east.asc", header(3, 1, cell_size: 100) + "200 200 200\n")
    expect run_command("-o {out} -f 915 {tiles} -t A,0,0,10 -r B,2,0,10")
      == repeat_refusal("--elevations")
    expect read_file("west.asc") == west_tile and read_file_bytes("map.ppm") is none
  })
}

// Returns the names of each option that --help shows with a value, the long one last.
fn options_with_values() -> List<List<Text>> {
  var options = List<List<Text>>()
  for line in run_command("--help").stdout.lines() {
    if not line.starts_with("  -") { continue }
    words = line.trim().cut_text("  ").0.words().map(word => Text(word.trim_suffix(",")))
    names = words.filter(word => word.starts_with("-"))
    if names.size < words.size { options.push(names) }
  }

  options
}

// Returns each way to give an option its value.
fn spellings(names: [Text], value: Str) -> List<Text> {
  names.flat_map(name => {
    ["{name} {value}", "{name}{if name.starts_with("--") { "=" } else { "" }}{value}"]
  })
}

// The options come from --help, so one that's added later is tried too.
test "no option but a site's takes a second value, however it's spelled" with scenarios {
  second_value = each("2", "3")
  with_tool(() => {
    options = options_with_values()
    expect options.size >= 15
    for names in options {
      option = names[names.size - 1]
      if option is "--transmitter" | "--receiver" { continue }
      required = ["--out", "--frequency"].filter(name => name != option).map(name => "{name} 2")
      for first in spellings(names, "2") {
        for second in spellings(names, second_value) {
          expect run_command("{first} {required.join(" ")} {second}") == repeat_refusal(option)
          expect read_file_bytes("2") is none and read_file_bytes("3") is none
        }
      }
    }
  })
}

test "a setting of the hills is refused with a file, even at its default" with scenarios {
  (option, value) = each(
    ("--width", 640),
    ("--height", 480),
    ("--cell-size", 30),
    ("--seed", 1),
    ("--relief", 500),
    ("--ridge-spacing", 8000),
    ("--ridges", 70),
    ("--roughness", 50),
  )
  message = "{option} is for generated hills, and can't go with --elevations"
  expect_refusal(small_file, "{option} {value} -t Knob,0,0,20", message)
}

test "the hills' settings are refused in the order of --help, before the file is read"
    with scenarios {
  stderr = "ridge-radio: --height is for generated hills, and can't go with --elevations\n"
  with_tool(() => {
    expect run_command("-o map.ppm -f 915 --elevations missing.asc --roughness 50 --height 480")
      == CommandResult { exit_code: 2, stderr }
    expect read_file_bytes("map.ppm") is none
  })
}

// Sites

test "a bad site is named" with scenarios {
  stderr = "ridge-radio: --receiver \"Farm,2\": expected NAME,X,Y,HEIGHT\n"
  with_tool(() => {
    expect run_command("{plain} -r Farm,2") == CommandResult { exit_code: 2, stderr }
  })
}

test "a receiver is refused for a transmitter's name, even if it's given first" with scenarios {
  stderr = "ridge-radio: --receiver \"Knob,6,6,5\": another site has that name\n"
  with_tool(() => {
    expect run_command("-o map.ppm -f 915 --width 8 --height 8 -r Knob,6,6,5 -t Knob,1,1,20")
      == CommandResult { exit_code: 2, stderr }
    expect read_file_bytes("map.ppm") is none
  })
}

test "a point that's off the map is refused, with its site" with scenarios {
  message = `--receiver "Far,1090E,2000N,5": that point is off the elevation file's map`
  expect_refusal(small_file, "-r Far,1090E,2000N,5", message)
}

test "a site on a hole is refused by name" with scenarios {
  file = "{small_header}NODATA_value -9999\n10 11 12\n13 -9999 15\n"
  pond = each("Pond,1045E,2015N,5", "Pond,1,1,5")
  message = "--receiver \"{pond}\": the elevation file has no height for that cell"
  expect_refusal(file, "-t Knob,0,0,20 -r {pond}", message)
}

// Elevation files

test "a malformed file is named, with the line and what's wrong" with scenarios {
  message = `"hills.asc", line 7: "-9999" isn't a height from -1,000 to 10,000 meters`
  expect_refusal("{small_header}10 11 12\n13 -9999 15\n", "-t Knob,0,0,20", message)
}

test "a cell size that's too large breaks the same rule in a file as in an option" with scenarios {
  rule = "has to be from 0.1 to 1,000,000 meters"
  with_tool(() => {
    write_file("hills.asc", header(1, 1, cell_size: 1_000_001) + "0")
    expect run_command("{on_file} -f 915").stderr.contains(rule)
    expect run_command("-o map.ppm -f 915 --cell-size 1000001").stderr.contains(rule)
  })
}

test "a file whose ncols and nrows are swapped is refused" with scenarios {
  message = `"hills.asc", line 1: ncols and nrows look swapped: the heights are in 4 lines of 3`
  file = header(4, 3, cell_size: 100) + "0 0 0\n50 50 50\n0 0 0\n0 0 0\n"
  expect_refusal(file, "-t A,2,0,10 -r B,2,2,10", message)
}

test "a map that would overwrite the elevation file is refused" with scenarios {
  stderr = "ridge-radio: the map would overwrite the elevation file \"hills.asc\"\n"
  out = each("hills.asc", "./hills.asc")
  with_tool(() => {
    write_file("hills.asc", small_file)
    expect run_command("-o {out} --elevations hills.asc -f 915 -t Knob,0,0,20")
      == CommandResult { exit_code: 2, stderr }
    expect read_file("hills.asc") == small_file
  })
}

// Reading and writing

test "an elevation file that can't be read is an error, ahead of a bad site" with scenarios {
  site = each("", "-t Knob,0,0")
  stderr = "ridge-radio: can't read \"hills.asc\": no such file or folder\n"
  with_tool(() => {
    expect run_command("{on_file} -f 915 {site}") == CommandResult { exit_code: 1, stderr }
    expect read_file_bytes("map.ppm") is none
  })
}

test "a map that can't be written is an error, and no report is printed" with scenarios {
  options =
    each("--width 41 --height 3", "--width 8 --height 8 -t Knob,1,1,20 -r Farm,6,6,5 --masts")
  with_tool(() => {
    result = run_command("-o missing/map.ppm -f 915 {options}")
    expect result.exit_code == 1 and result.stderr.contains("no such file or folder")
    expect result.stderr.starts_with("ridge-radio: can't write ") and result.stdout == ""
  })
}
