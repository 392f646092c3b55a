fn cells_between(from: (Coordinate, Coordinate), to: (Coordinate, Coordinate)) -> List<(Int, Int)> {
  profile = Profile { from: Cell { x: from.0, y: from.1 }, to: Cell { x: to.0, y: to.1 } }
  List.filled_by(profile.steps() + 1, step => {
    cell = profile.cell(step)
    (Int(cell.x), Int(cell.y))
  })
}

test "a profile lists the cells along the line" {
  expect cells_between((3, 3), (3, 3)) == [(3, 3)]
  expect cells_between((2, 0), (0, 2)) == [(2, 0), (1, 1), (0, 2)]
  expect cells_between((0, 0), (5, 2)) == [(0, 0), (1, 0), (2, 1), (3, 1), (4, 2), (5, 2)]
  expect cells_between((1, 3), (0, 0)) == [(1, 3), (1, 2), (0, 1), (0, 0)]
}

test "a line between two cells takes the same one in both directions" {
  expect cells_between((0, 0), (2, 1)) == [(0, 0), (1, 1), (2, 1)]
  expect cells_between((2, 1), (0, 0)) == [(2, 1), (1, 1), (0, 0)]
}

test "a crossing is exactly on the line" (from: (u8, u8), to: (u8, u8)) {
  profile = Profile { from: Cell { x: from.0, y: from.1 }, to: Cell { x: to.0, y: to.1 } }
  if from == to { return }
  for step in 0..=profile.steps() {
    Crossing { cell, beside, lean, along, left } = profile.crossing(step)
    x = F64(cell.x) + F64(beside.x - cell.x) * lean
    y = F64(cell.y) + F64(beside.y - cell.y) * lean
    expect (x - F64(from.0) * left - F64(to.0) * along).abs() < 1e-9
    expect (y - F64(from.1) * left - F64(to.1) * along).abs() < 1e-9
  }
}

test "neighbors are one step apart, and a cell is none from itself" {
  from = Cell { x: 4, y: 4 }
  expect Profile { from, to: from }.steps() == 0
  expect Profile { from, to: Cell { x: 5, y: 3 } }.steps() == 1
}
