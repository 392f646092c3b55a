import ./grid { Cell }

const microwave = Radio { frequency: 5800.0, required: 60.0 }

fn mast(x: Int, height: Height) -> Antenna { Antenna { cell: Cell { x, y: 0 }, height } }

// Returns the first letter of each cell's class, along a row with a 30 m wall in its fourth cell.
fn beside_a_wall(transmitters: [Antenna]) -> Text {
  ground =
    Terrain(Grid { width: 9, height: 1 }, 100.0, cell => if cell.x == 3 { 30.0 } else { 0.0 })
  Coverage(ground, microwave, transmitters, 10.0).classes.map(class => class.name[..1]).join("")
}

test "a wall casts a shadow, with a partly obstructed edge" {
  // At the wall, the sight lines to the last five cells are 20.3, 26.4, 30.5, 33.4 and 35.6 m up,
  // and 60% of the zone is under 2 m.
  expect beside_a_wall([mast(0, 51.0)]) == "ccccbbpcc"
}

test "each cell gets its best transmitter, in any order" {
  expect beside_a_wall([mast(8, 10.0)]) == "bbbcccccc"
  expect beside_a_wall([mast(0, 51.0), mast(0, 10.0)]) == "ccccbbpcc"
  expect beside_a_wall([mast(0, 10.0), mast(0, 51.0)]) == "ccccbbpcc"
  expect beside_a_wall([mast(0, 51.0), mast(8, 10.0)]) == "ccccccccc"
}

test "nothing is covered without a transmitter" { expect beside_a_wall([]) == "bbbbbbbbb" }

// The same row, with a hole in its sixth cell.
fn past_a_hole(transmitters: [Antenna]) -> Text {
  ground = Terrain.in_order(Grid { width: 9, height: 1 }, 100.0, x => match x {
    3 => 30.0
    5 => none
    else => 0.0
  })

  Coverage(ground, microwave, transmitters, 10.0).classes.map(class => class.name[..1]).join("")
}

test "a hole is unknown with no transmitter, and even behind a wall" {
  expect past_a_hole([]) == "bbbbbubbb"
  expect past_a_hole([mast(0, 10.0)]) == "ccccbubbb"
}

test "unknown is better than blocked, and worse than partly obstructed" {
  expect past_a_hole([mast(0, 10.0), mast(0, 51.0)]) == "ccccbuuuu"
  expect past_a_hole([mast(0, 51.0), mast(0, 10.0)]) == "ccccbuuuu"
  expect past_a_hole([mast(0, 51.0), mast(8, 0.0)]) == "ccccuuppc"
}
