const map = Grid { width: 20, height: 10 }

test "a site has a name, a cell and an antenna height" {
  antenna = Antenna { cell: Cell { x: 19, y: 9 }, height: 7.5 }
  expect parse("Bald Knob, 19, 9, 7.5", :receiver, map)
    == Site { name: "Bald Knob", role: :receiver, antenna }
}

test "each mistake in a site is refused" {
  expect parse(each("", "a,1,2", "a,1,2,3,4", " ,1,2,3"), :receiver, map) fails :bad_form
  expect parse(each("a,1.5,2,3", "a,1,,3"), :receiver, map) fails :bad_cell
  expect parse(each("a,20,0,3", "a,0,10,3", "a,-1,0,3"), :receiver, map) fails :off_map
  expect parse(each("a,1,2,-1", "a,1,2,nan", "a,1,2,1e9"), :receiver, map) fails :bad_height
}

test "two sites can share a cell, but not a name" {
  expect parse_all(["a,1,1,5"], ["b,1,1,5"], map).map(site => site.role)
    == [:transmitter, :receiver]
  expect parse_all(["a,1,1,5"], ["a,2,2,5"], map) fails InvalidSite {
    role: :receiver,
    problem: :name_taken,
    ..,
  }
}

test "a name can't repeat any earlier site's, in either role" {
  (transmitters, receivers) = each(
    (["a,1,1,5", "b,2,2,5", "b,3,3,5"], ["c,4,4,5", "d,5,5,5"]),
    (["a,1,1,5", "b,2,2,5", "c,3,3,5"], ["d,4,4,5", "d,5,5,5"]),
  )
  expect parse_all(
    transmitters.map(text => "{text}"),
    receivers.map(text => "{text}"),
    map,
  ) fails InvalidSite { problem: :name_taken, .. }
}
