const map = Grid { width: 5, height: 3 }

fn meters(text: Str) -> Meters { Meters.read(text) else panic("it's a number") }

fn frame_at(west: Str, south: Str, cell_size: Str) -> Frame {
  Frame {
    west: Origin { at: meters(west), is_center: false },
    south: Origin { at: meters(south), is_center: false },
    cell_size: meters(cell_size),
  }
}

fn Frame.find(self, east: Str, north: Str) -> Text {
  cell = @cell_at(map, meters(east), meters(north)) else return "off"
  "{cell.x},{cell.y}"
}

test "rows count from the north, and a border belongs to the cell east or north of it" {
  frame = frame_at("5e5", "4100000", "100")
  expect frame.find("500050", "4100050") == "0,2"
  expect frame.find("500100", "4.1001e6") == "1,1"
  expect frame.find("500099.99999999999999999999", "4100099.99999999999999999999") == "0,2"
}

test "the west and south edges are on the map, and the east and north edges aren't" {
  frame = frame_at("-200", "-100", "100")
  expect frame.find("-200", "-100") == "0,2" and frame.find("299.9", "199.9") == "4,0"
  expect frame.find(each("-200.1", "300", "1e300", "-1e300"), "0") == "off"
  expect frame.find("0", each("-100.1", "200", "1e300", "-1e300")) == "off"
}

test "a border is exact where floats would round" {
  // As floats, 0.3 / 0.1 is just under 3, and (0.3 - 0.1) / 0.1 just under 2.
  expect frame_at("0", "0.1", "0.1").find("0.3", "0.3") == "3,0"
}

test "a huge exponent takes no time" {
  expect Meters.read("1e999999999999") is none
  expect frame_at("0", "0", "30").find("1e-999999999999", "0e999999999999") == "0,2"
}

type Millimeters = Int where 100 <= it <= 1_000_000_000
type Index = Int where -1 <= it <= 5

test "each cell holds the points from its own borders to just short of the next" (
  corner: (i32, i32),
  size: Millimeters,
  column: Index,
  row_from_south: Index,
  is_center: (Bool, Bool),
) {
  // All these numbers are in tenths of a millimeter.
  (west, south, cell) = (Int(corner.0), Int(corner.1), size * 10)
  frame = Frame {
    west: origin(west, cell, is_center.0),
    south: origin(south, cell, is_center.1),
    cell_size: meters("{cell}e-4"),
  }

  east = west + column * cell + each(0, cell - 1)
  north = south + row_from_south * cell + each(0, cell - 1)
  is_on_map = 0 <= column < 5 and 0 <= row_from_south < 3
  expect frame.find("{east}e-4", "{north}e-4")
    == if is_on_map { "{column},{2 - row_from_south}" } else { "off" }
}

fn origin(edge: Int, cell: Int, is_center: Bool) -> Origin {
  Origin { at: meters("{if is_center { edge + cell / 2 } else { edge }}e-4"), is_center }
}
