// The map's size, and the coverage that it shows.
import server/scenarios { read_file_bytes, run_command }
import ../main { SmallSide, amber, gray, green, map_pixel, plain, with_tool }

test "the PPM body is width times height times three bytes" (width: SmallSide, height: SmallSide)
    with scenarios {
  sites = "-t a,0,0,30 -r b,{width - 1},{height - 1},5"
  ppm_header = "P6\n{width} {height}\n255\n"
  with_tool(() => {
    expect run_command("-o map.ppm -f 915 --width {width} --height {height} {sites}").exit_code == 0
    file = read_file_bytes("map.ppm") else panic("the map wasn't written")
    expect file.strip_prefix(ppm_header)?.size == width * height * 3
  })
}

test "the map agrees with the table about a station's cell" with scenarios {
  (x, class, color) = each((2, "clear", green), (18, "partially", amber), (40, "blocked", gray))
  with_tool(() => {
    result = run_command("{plain} --receiver-height 20 --no-marks -t a,0,1,20 -r b,{x},1,20")
    expect result.stdout.contains("km  {class}")
    expect map_pixel(x, 1) == color
  })
}

test "only transmitters give coverage" with scenarios {
  with_tool(() => {
    expect run_command("{plain} -r a,0,1,20").stdout.contains("100.0% blocked")
  })
}

// Returns the first letter of each cell's class along the middle row of the plain, going by its
// color.
fn classes_on_map(options: Str) -> Text {
  expect run_command("{plain} --no-marks {options}").exit_code == 0
  letters = List.filled_by(41, x => {
    pixel = map_pixel(x, 1)
    if pixel == green {
      "c"
    } else if pixel == amber {
      "p"
    } else if pixel == gray {
      "b"
    } else {
      "?"
    }
  })

  letters.join("")
}

test "the map has the coverage of every transmitter" with scenarios {
  // Between 10 m masts, 60% of the zone is free for 1.1 km, and the horizon is at 26.07 km.
  with_tool(() => {
    expect classes_on_map("-t a,0,1,10") == "cc{"p".repeat(25)}{"b".repeat(14)}"
    expect classes_on_map("-t a,0,1,10 -t b,40,1,10") == "cc{"p".repeat(37)}cc"
  })
}

test "--clearance applies to the map too" with scenarios {
  // Between 10 m masts, 30% of the zone is free for 4.2 km.
  with_tool(() => {
    expect classes_on_map("-t a,0,1,10 --clearance 30") == "ccccc{"p".repeat(22)}{"b".repeat(14)}"
    expect classes_on_map("-t a,0,1,10 --clearance 0") == "{"c".repeat(27)}{"b".repeat(14)}"
  })
}
