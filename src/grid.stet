// The cells of a map. Columns count from the west edge and rows from the north edge, both from 0,
// so a cell is also a pixel of the picture.

// This is far more than memory holds. It only keeps products of coordinates from overflowing.
const max_side = 1_000_000

pub type Side = Int where 1 <= it <= max_side
pub type Coordinate = Int where 0 <= it < max_side
pub data Cell { x: Coordinate, y: Coordinate }
pub data Grid { width: Side, height: Side }

pub fn Grid.cell_count(self) -> Size { @width * @height }

pub fn Grid.has(self, cell: Cell) -> Bool { cell.x < @width and cell.y < @height }

// Returns the cell's position in a list that holds the grid row by row.
pub fn Grid.index_of(self, cell: Cell) -> Size {
  require @has(cell)
  claim result < @cell_count()

  cell.y * @width + cell.x
}

pub fn Grid.cell_at(self, index: Size) -> Cell {
  require index < @cell_count()
  claim @has(result) and @index_of(result) == index

  Cell { x: index % @width, y: index / @width }
}

expect Grid { width: 4, height: 3 }.cell_at(9) == Cell { x: 1, y: 2 }
expect not Grid { width: 4, height: 3 }.has(Cell { x: 0, y: 3 })
