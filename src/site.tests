const map = Basemap.hills(Grid { width: 20, height: 10 })

test "a site has a name, a cell and an antenna height" {
  antenna = Antenna { cell: Cell { x: 19, y: 9 }, height: 7.5 }
  expect parse("Bald Knob, 19, 9, 7.5", :receiver, map)
    == Site { name: "Bald Knob", role: :receiver, antenna }
}

test "each mistake in a site is refused" {
  expect parse(each("", "a,1,2", "a,1,2,3,4", " ,1,2,3"), :receiver, map) fails :bad_form
  expect parse(each("a,1.5,2,3", "a,1,,3"), :receiver, map) fails :bad_cell
  expect parse(each("a,20,0,3", "a,0,10,3", "a,-1,0,3"), :receiver, map) fails :off_map
  expect parse(each("a,1,2,-1", "a,1,2,nan", "a,1,2,1e9"), :receiver, map) fails :bad_height
}

test "two sites can share a cell, but not a name" {
  expect parse_all(["a,1,1,5"], ["b,1,1,5"], map).map(site => site.role)
    == [:transmitter, :receiver]
  expect parse_all(["a,1,1,5"], ["a,2,2,5"], map) fails InvalidSite {
    role: :receiver,
    problem: :name_taken,
    ..,
  }
}

test "a name can't repeat any earlier site's, in either role" {
  (transmitters, receivers) = each(
    (["a,1,1,5", "b,2,2,5", "b,3,3,5"], ["c,4,4,5", "d,5,5,5"]),
    (["a,1,1,5", "b,2,2,5", "c,3,3,5"], ["d,4,4,5", "d,5,5,5"]),
  )
  expect parse_all(
    transmitters.map(text => "{text}"),
    receivers.map(text => "{text}"),
    map,
  ) fails InvalidSite { problem: :name_taken, .. }
}

// Its south-west corner is at 1000 E and -30 N.
fn small_file() -> Elevations {
  elevations.parse("ncols 3\nnrows 2\nxllcorner 1000\nyllcenter -15\ncellsize 30\n1 2 3 4 5 6")
}

fn cell_on_file(text: Str) -> Cell {
  file = small_file()
  parse(text, :receiver, :file(file)).antenna.cell
}

test "with a file, a site may be given in its coordinates, or still by its cell" {
  expect cell_on_file(each("a,1060E,-0.5N,3", "a, 1.06E3E , -3e1N ,3", "a,2,1,3"))
    == Cell { x: 2, y: 1 }
  expect cell_on_file("a,1000E,0N,3") == Cell { x: 0, y: 0 }
}

test "each mistake in a site's coordinates is refused" {
  expect cell_on_file(
    each("a,1000E,0,3", "a,0,0N,3", "a,0N,1000E,3", "a,1000E,0E,3")
  ) fails :bad_point
  expect cell_on_file(each("a,E,0N,3", "a,1000E,NaN,3", "a,1e999E,0N,3")) fails :bad_point
  expect cell_on_file(each("a,999E,0N,3", "a,1090E,0N,3", "a,1000E,30N,3")) fails :point_off_map
  expect parse("a,1E,2N,3", :receiver, map) fails :no_file
}
