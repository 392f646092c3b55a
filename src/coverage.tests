import ./helpers { antenna_at, nodata, strip }

const microwave = Radio { frequency: 5800.0, required: 60.0 }

// A row with a 30 m wall in its fourth cell, and the same row with a hole in its sixth.
const wall = [0.0, 0.0, 0.0, 30.0, 0.0, 0.0, 0.0, 0.0, 0.0]
const wall_and_hole = [0.0, 0.0, 0.0, 30.0, 0.0, nodata, 0.0, 0.0, 0.0]

// Returns the first letter of each cell's class. Each transmitter is its column and its height.
fn classes_along(heights: [F64], transmitters: [(Int, F64)]) -> Text {
  antennas = transmitters.map(((x, height)) => antenna_at(x, 0, height))
  coverage = Coverage(strip(heights, 100.0), microwave, antennas, 10.0)
  coverage.classes.map(class => class.name[..1]).join("")
}

test "a wall casts a shadow, with a partly obstructed edge" {
  // At the wall, the sight lines to the last five cells are 20.3, 26.4, 30.5, 33.4 and 35.6 m up,
  // and 60% of the zone is under 2 m.
  expect classes_along(wall, [(0, 51.0)]) == "ccccbbpcc"
}

test "each cell gets its best transmitter, in any order" {
  expect classes_along(wall, [(8, 10.0)]) == "bbbcccccc"
  expect classes_along(wall, [(0, 51.0), (0, 10.0)]) == "ccccbbpcc"
  expect classes_along(wall, [(0, 10.0), (0, 51.0)]) == "ccccbbpcc"
  expect classes_along(wall, [(0, 51.0), (8, 10.0)]) == "ccccccccc"
}

test "nothing is covered without a transmitter" { expect classes_along(wall, []) == "bbbbbbbbb" }

test "a hole is unknown with no transmitter, and even behind a wall" {
  expect classes_along(wall_and_hole, []) == "bbbbbubbb"
  expect classes_along(wall_and_hole, [(0, 10.0)]) == "ccccbubbb"
}

test "unknown is better than blocked, and worse than partly obstructed" {
  expect classes_along(wall_and_hole, [(0, 10.0), (0, 51.0)]) == "ccccbuuuu"
  expect classes_along(wall_and_hole, [(0, 51.0), (0, 10.0)]) == "ccccbuuuu"
  expect classes_along(wall_and_hole, [(0, 51.0), (8, 0.0)]) == "ccccuuppc"
}
