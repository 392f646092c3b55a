// The helpers that the tests in end_to_end/ share. Those run the real main on a simulated machine,
// and have a file for each subject.
import server/scenarios { CommandResult, read_file, read_file_bytes, run_command, write_file }

pub fn with_tool(scene: fn()) { scenarios.run(main, autostart: false, scene) }

// Level ground, 40 km long, where the answers can be worked out by hand.
pub const plain = "-o map.ppm --relief 0 --width 41 --height 3 --cell-size 1000 -f 299.792458"

pub const on_file = "-o map.ppm --elevations hills.asc"

// Returns the top of an elevation file, up to its heights. `corner` is its south-west corner.
pub fn header(
  columns: Int,
  rows: Int,
  cell_size: Int,
  corner: (Int, Int) = (0, 0),
  no_data: Int? = none,
) -> Text {
  "ncols {columns}\nnrows {rows}\nxllcorner {corner.0}\nyllcorner {corner.1}\n"
    + "cellsize {cell_size}\n"
    + if no_data is some(mark) { "NODATA_value {mark}\n" } else { "" }
}

pub fn expect_report(options: Str, sites: Str, expected: Text) {
  with_tool(() => {
    expect run_command("-o map.ppm {options} {sites}") == CommandResult { stdout: expected }
  })
}

pub fn expect_file_report(file: Str, options: Str, expected: Text) {
  with_tool(() => {
    write_file("hills.asc", file)
    expect run_command("{on_file} {options}") == CommandResult { stdout: expected }
    expect read_file_bytes("map.ppm") is not none and read_file("hills.asc") == file
  })
}

pub type SmallSide = Int where 1 <= it <= 20

// The colors of the three classes on level ground.
pub const green: List<Int> = [59, 160, 128]
pub const amber: List<Int> = [193, 155, 65]
pub const gray: List<Int> = [114, 119, 133]

// Returns a pixel of the map that was written, which has the plain's size by default.
pub fn map_pixel(x: Int, y: Int, width: Int = 41, height: Int = 3) -> List<Int> {
  file = read_file_bytes("map.ppm") else panic("the map wasn't written")
  body = file.strip_prefix("P6\n{width} {height}\n255\n") else panic("the header is wrong")
  body[(width * y + x) * 3..][..3].map(byte => Int(byte))
}
