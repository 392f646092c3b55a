// Where a file's grid lies in its own coordinates, which are meters to the east and the north.
// The arithmetic is exact. With floats, a point on a border could land on either side of it.
import big
import decimal
import ./grid { Cell, Coordinate, Grid }

// This is `units` times ten to the power of `exponent`.
pub type Meters { units: big.Integer, exponent: Int }

// A number that's too large for a float is none, and one that's too near 0 for a float is 0.
// So a short text with a huge exponent can't take all the memory.
pub fn Meters.read(text: Str) -> Meters? {
  rounded = try text.to_float()
  if rounded == 0.0 {
    return Meters { units: big.Integer.from_int(0), exponent: 0 }
  }

  written = try decimal.split(text)
  (digits, exponent) = written.significant()
  magnitude = big.Nat.parse_decimal(digits, digits.size) else panic("they're all digits")
  Meters { units: big.Integer.from_sign_and_magnitude(written.is_negative, magnitude), exponent }
}

fn Meters.in_units_of(self, exponent: Int) -> big.Integer {
  @units.mul(big.Integer.from_int(10).pow(@exponent - exponent))
}

// Where the first cell of an axis is: either its outer edge or its center.
pub data Origin { at: Meters, is_center: Bool }

// The cell size is above 0.
pub data Frame { west: Origin, south: Origin, cell_size: Meters }

// Returns the cell that holds a point, if it's on the map. A point on a border belongs to the cell
// east or north of it.
pub fn Frame.cell_at(self, grid: Grid, east: Meters, north: Meters) -> Cell? {
  claim if result is some(cell) { grid.has(cell) }

  column = try @whole_cells(@west, east)
  rows_below = try @whole_cells(@south, north)
  if column >= grid.width or rows_below >= grid.height { return none }
  Cell { x: column, y: grid.height - 1 - rows_below }
}

// Returns how many whole cells there are from the map's edge to a position, if any map has them.
fn Frame.whole_cells(self, origin: Origin, position: Meters) -> Coordinate? {
  // With one more decimal place than any of the numbers has, half a cell is whole too.
  exponent = min(min(position.exponent, origin.at.exponent), @cell_size.exponent) - 1
  cell = @cell_size.in_units_of(exponent)
  from_origin = position.in_units_of(exponent).sub(origin.at.in_units_of(exponent))
  from_edge = if origin.is_center { from_origin.add(cell.shr(1)) } else { from_origin }
  cells = from_edge.div_rem_floor(cell) else panic("the cell size is above 0")
  Coordinate.of(try cells.quotient.to_int())
}
