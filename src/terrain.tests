const hill_country = Landscape {
  seed: 7,
  relief: 400.0,
  ridge_spacing: 3000.0,
  ridges: 60.0,
  roughness: 45.0,
}

const small = Grid { width: 12, height: 9 }

test "the ground stays between 0 and the relief" (landscape: Landscape, cell_size: Length) {
  heights = generate(landscape, small, cell_size).heights
  expect heights.all(height => 0.0 <= height <= landscape.relief)
}

test "the far corner of the widest map has a height" {
  expect 0.0 <= Landscape { ..hill_country, ridge_spacing: 0.1 }.height_at(1e12, 1e12) <= 400.0
}

test "a seed always gives the same hills, and another seed gives others" {
  heights = generate(hill_country, small, 500.0).heights
  expect generate(hill_country, small, 500.0).heights == heights
  expect generate(Landscape { ..hill_country, seed: 8 }, small, 500.0).heights != heights
}

test "smaller cells show the same hills" {
  coarse = generate(hill_country, small, 500.0)
  fine = generate(hill_country, Grid { width: 30, height: 30 }, 250.0)
  expect fine.height(Cell { x: 22, y: 6 }) == coarse.height(Cell { x: 11, y: 3 })
}

test "hills and ridges each use much of the relief" {
  landscape = Landscape { ..hill_country, ridges: each(0.0, 100.0) }
  heights = generate(landscape, Grid { width: 30, height: 30 }, 500.0).heights
  expect heights.any(height => height < 120.0) and heights.any(height => height > 280.0)
}

test "the summit is the highest cell" {
  peak = Cell { x: 10, y: 2 }
  expect Terrain(small, 30.0, cell => if cell == peak { 9.0 } else { 1.0 }).summit() == peak
}

test "no cell is higher than the summit, however low the hills are" (seed: u64) {
  ground = generate(Landscape { ..hill_country, seed, relief: each(0.5, 400.0) }, small, 500.0)
  top = ground.height(ground.summit())
  expect ground.heights.all(height => height <= top)
}

test "a hole is neither the summit nor the base, even below the sea" {
  heights: List<Altitude?> = [none, -30.0, -7.0, none]
  ground = Terrain.in_order(Grid { width: 2, height: 2 }, 30.0, index => heights[index])
  expect ground.summit() == Cell { x: 0, y: 1 } and ground.base_level() == -30.0
  expect ground.has_holes() and not generate(hill_country, small, 500.0).has_holes()
}
