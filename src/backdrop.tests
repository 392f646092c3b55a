import ./grid { Grid }
import ./helpers { strip }
import ./link { Antenna, Radio }

fn light_on_plane(rise_east: F64, rise_south: F64, cell: Cell = Cell { x: 1, y: 1 }) -> F32 {
  plane =
    Terrain(Grid { width: 3, height: 3 }, 1.0, at => F64(at.x) * rise_east + F64(at.y) * rise_south)
  hillshade(plane, cell)
}

test "slopes that face north or west are brighter than level ground, and others are darker" {
  level = light_on_plane(0.0, 0.0)
  expect light_on_plane(0.1, 0.0) > level and light_on_plane(0.0, 0.1) > level
  expect light_on_plane(-0.1, 0.0) < level and light_on_plane(0.0, -0.1) < level
}

test "the edges are lit like the middle" {
  expect light_on_plane(0.25, 0.5, Cell { x: each(0, 2), y: each(0, 2) })
    == light_on_plane(0.25, 0.5)
}

test "the light depends on the slope, whatever the cell size or the map's width" {
  (cell_size, width) = each((50.0, 3), (1.0, 1))
  plane = Terrain(Grid { width, height: 3 }, cell_size, at => F64(at.y) * cell_size * 0.25)
  expect hillshade(plane, Cell { x: 0, y: 1 }) == light_on_plane(0.0, 0.25)
}

test "the map lights each cell by its own slope, and high ground is paler" {
  heights = [0.0, 0.0, 50.0, 100.0, 100.0, 100.0, 50.0, 0.0, 0.0]
  ground = strip(heights, 200.0)
  picture = draw(ground, Coverage(ground, Radio { frequency: 146.0, required: 60.0 }, [], 10.0))
  reds = List.filled_by(9, x => picture.pixel(Cell { x, y: 0 }).red)
  (valley, west_face, top, east_face) = (reds[0], reds[2], reds[4], reds[6])
  expect east_face < valley < west_face
  expect valley < top
}

test "in any light, clear cells are green, partly obstructed ones amber and blocked ones gray" (
  seed: u64,
) {
  landscape = terrain.Landscape {
    seed,
    relief: 600.0,
    ridge_spacing: 2000.0,
    ridges: 60.0,
    roughness: 50.0,
  }

  grid = Grid { width: 12, height: 9 }
  ground = terrain.generate(landscape, grid, 200.0)
  transmitter = Antenna { cell: ground.summit(), height: 20.0 }
  reach = Coverage(ground, Radio { frequency: 146.0, required: 60.0 }, [transmitter], 10.0)
  picture = draw(ground, reach)
  for index, class in reach.classes {
    pixel = picture.pixel(grid.cell_at(index))
    (red, green, blue) = (Int(pixel.red), Int(pixel.green), Int(pixel.blue))
    expect (green > red + 25) == (class == :clear)
    expect (red > blue + 40) == (class == :partial)
  }
}

// Returns the map of a row of cells, with no transmitter.
fn draw_row(heights: [F64]) -> List<image.Pixel> {
  ground = strip(heights, 200.0)
  picture = draw(ground, Coverage(ground, Radio { frequency: 146.0, required: 60.0 }, [], 10.0))
  List.filled_by(heights.size, x => picture.pixel(Cell { x, y: 0 }))
}

test "ground that's below the sea looks as it would above it" {
  heights = [0.0, 0.0, 50.0, 100.0, 100.0, 100.0]
  depth = each(50.0, 99.5, 100.0, 1000.0)
  expect draw_row(heights.map(height => height - depth)) == draw_row(heights)
}

// Returns a 5 x 5 plane, with a hole in the middle.
fn plane_with_hole(rise_east: F64, rise_south: F64) -> Terrain {
  Terrain.in_order(Grid { width: 5, height: 5 }, 1.0, index => {
    if index == 12 { return none }
    900.0 + F64(index % 5) * rise_east + F64(index / 5) * rise_south
  })
}

test "there's no false cliff beside a hole" {
  (x, y) = each((1, 2), (3, 2), (2, 1), (2, 3))
  expect hillshade(plane_with_hole(0.25, 0.5), Cell { x, y }) == light_on_plane(0.25, 0.5)
}

test "in any light, a hole and the cells that it hides are purple, and no others" {
  ground = plane_with_hole(each(-2.0, 0.0, 0.3), each(-2.0, 0.0, 0.3))
  transmitter = Antenna { cell: Cell { x: 0, y: 2 }, height: 20.0 }
  reach = Coverage(ground, Radio { frequency: 146.0, required: 60.0 }, [transmitter], 10.0)
  expect reach.classes.count(class => class == :unknown) > 1

  picture = draw(ground, reach)
  for index, class in reach.classes {
    pixel = picture.pixel(ground.grid.cell_at(index))
    (red, green, blue) = (Int(pixel.red), Int(pixel.green), Int(pixel.blue))
    expect (blue > red > green + 25) == (class == :unknown)
  }
}
