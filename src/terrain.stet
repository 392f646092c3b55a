// The height of the ground in each cell. All lengths are in meters.
import parallel
import extra/perlin
import ./grid { Cell, Grid }

// These ranges are wider than any real map needs. They keep every result a finite number.
pub type Length = F64 where 0.1 <= it <= 1_000_000.0, "has to be from 0.1 to 1,000,000 meters"
pub type Height = F64 where 0.0 <= it <= 100_000.0, "has to be from 0 to 100,000 meters"
pub type Percent = F64 where 0.0 <= it <= 100.0, "has to be from 0 to 100 percent"

// Length's message, for code that tests a number itself. A `where` can only have a literal.
pub const length_rule = "has to be from 0.1 to 1,000,000 meters"

// Any ground's height. Generated ground stays far inside this, between 0 and the relief.
pub type Altitude = F64 where -1_000_000.0 <= it <= 1_000_000.0

pub data Landscape {
  seed: u64,
  relief: Height,         // The ground stays between 0 and this.
  ridge_spacing: Length,  // About how far apart the ridges are.
  ridges: Percent,        // At 0 there are only round hills, and at 100 only sharp ridges.
  roughness: Percent,     // How tall each finer layer of detail is, beside the layer before it.
}

// A hole is a cell whose height isn't known. It's stored as this, which is under any ground.
const hole = -F64.infinity()

pub type Terrain { pub readonly grid: Grid, pub readonly cell_size: Length, heights: List<F64> }
  claim @heights.size == @grid.cell_count()
  claim every height in @heights { height == hole or -1_000_000.0 <= height <= 1_000_000.0 }

pub fn Terrain.new(grid: Grid, cell_size: Length, height_of: pure fn(Cell) -> Altitude) -> Terrain {
  // To fill a List<Altitude>, `filled_by` would need twice the memory.
  heights = parallel.filled_by(grid.cell_count(), index => F64(height_of(grid.cell_at(index))))
  Terrain { grid, cell_size, heights }
}

// Asks for the heights one at a time, row by row, by each cell's index. A hole's is none. Memory is
// only taken as they arrive, since a file may promise more than it has.
pub fn Terrain.in_order<E>(
  grid: Grid,
  cell_size: Length,
  height_at: fn(Size) -> Altitude? fails E,
) -> Terrain {
  var heights = List<F64>()
  for index in 0..grid.cell_count() { heights.push(height_at(index) else hole) }
  Terrain { grid, cell_size, heights }
}

pub fn Terrain.is_hole(self, cell: Cell) -> Bool { @heights[@grid.index_of(cell)] == hole }

pub fn Terrain.has_holes(self) -> Bool { @heights.has(hole) }

pub fn Terrain.height(self, cell: Cell) -> F64 {
  require not @is_hole(cell)
  claim -1_000_000.0 <= result <= 1_000_000.0

  @heights[@grid.index_of(cell)]
}

// This has the same cells as `other`, and the same height in each that isn't one of its holes.
pub spec fn Terrain.agrees_with(self, other: Terrain) -> Bool {
  @grid == other.grid and identical(@cell_size, other.cell_size) and every cell: Cell {
    if @grid.has(cell) and not other.is_hole(cell) {
      not @is_hole(cell) and identical(@height(cell), other.height(cell))
    }
  }
}

// If several cells are equally high, this is the first of them, row by row. It's only a hole if
// they all are.
pub fn Terrain.summit(self) -> Cell {
  claim @grid.has(result)
  claim every cell: Cell {
    if @grid.has(cell) and not @is_hole(cell) {
      not @is_hole(result) and @height(cell) <= @height(result)
    }
  }

  @grid.cell_at(@heights.find_max_by(height => height) else panic("a grid has at least one cell"))
}

// Returns sea level, or the lowest cell's height if that's below it.
pub fn Terrain.base_level(self) -> F64 {
  var level = 0.0
  for height in @heights {
    if height != hole and height < level { level = height }
  }

  level
}

// The landscape is laid out in meters, so smaller cells show the same hills in more detail.
pub fn generate(landscape: Landscape, grid: Grid, cell_size: Length) -> Terrain {
  Terrain(grid, cell_size, cell => {
    landscape.height_at(F64(cell.x) * cell_size, F64(cell.y) * cell_size)
  })
}

const layer_count = 6

fn Landscape.height_at(self, east: F64, south: F64) -> F64 {
  // In the noise's own units, ridges are about 2 apart. It's 0 at its origin for every seed, so the
  // map's corner is set away from there.
  x = 2.0 * east / @ridge_spacing + 17.3
  y = 2.0 * south / @ridge_spacing + 41.7
  gain = @roughness / 100.0
  noise = perlin.Noise { grid_spacing: 2.0, seed: @seed, octaves: layer_count, gain }
  hills = (noise.sample(x, y) + 1.0) / 2.0

  // Without this, the crests would be unnaturally smooth arcs.
  bend = perlin.Noise { grid_spacing: 0.9, seed: ~@seed, octaves: 3, gain }
  crests = ridge_level(@seed, gain, x + 0.08 * bend.sample(x, y), y + 0.08 * bend.sample(-y, x))
  share = @ridges / 100.0
  @relief * (hills * (1.0 - share) + crests * share)
}

// Returns a level from 0 to 1. Folding noise at zero makes a sharp crest. Each layer is weighted by
// the one before it, which leaves the valleys smooth and puts spurs on the high ground.
fn ridge_level(seed: u64, gain: F64, x: F64, y: F64) -> F64 {
  var total = 0.0, most = 0.0, amplitude = 1.0, weight = 1.0, grid_spacing = 2.0
  for layer in 1..=layer_count {
    noise = perlin.Noise { grid_spacing, seed: seed +% u64(layer), kind: :gradient }
    crest = (1.0 - noise.sample(x, y).abs()).powi(3) * weight
    total += crest * amplitude
    most += amplitude
    weight = crest.sqrt()
    amplitude *= gain
    grid_spacing /= 2.0
  }

  total / most
}
