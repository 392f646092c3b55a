import random
import ./grid { Grid }
import ./helpers { antenna_at, ground_of, nodata, one_meter, strip }

fn end_to_end(ground: Terrain, height: Height, frequency: Megahertz = one_meter) -> Link {
  Link(ground, antenna_at(0, 0, height), antenna_at(ground.grid.width - 1, 0, height), frequency)
}

test "the zone's radius and the earth's bulge match the handbook formulas" {
  // In km and GHz, the radius is 17.32 * sqrt(d1 * d2 / (f * d)), and the bulge is d1 * d2 / 17.
  ground = strip(List.filled(11, 0.0), 1000.0)
  link = end_to_end(ground, 30.0, 2400.0)
  expect link.length == 10_000.0
  expect (link.zone_radius(link.place(5)) - 17.67).abs() < 0.01
  expect (link.zone_radius(link.place(1)) - 10.60).abs() < 0.01
  expect (link.gap(link.place(5)) - (30.0 - 25.0 / 17.0)).abs() < 0.01
}

// The zone's radius is 10 m at the hill, and the sight line is 20 m up.
fn class_over_hill(height: F64, required: Percent) -> Class {
  ground = strip([0.0, height, 0.0], 200.0)
  end_to_end(ground, 20.0).class(required)
}

test "a rising hill enters the zone, and then cuts the sight line" {
  expect class_over_hill(13.9, 60.0) == :clear
  expect class_over_hill(14.1, 60.0) == :partial
  expect class_over_hill(19.9, 60.0) == :partial
  expect class_over_hill(20.1, 60.0) == :blocked
}

test "only the required part of the zone counts" {
  expect class_over_hill(9.9, 100.0) == :clear
  expect class_over_hill(10.1, 100.0) == :partial
  expect class_over_hill(19.9, 0.0) == :clear
  expect class_over_hill(20.1, 0.0) == :blocked
}

test "the horizon blocks a long hop over level ground" {
  // Two 10 m masts can see each other at up to 26.07 km.
  near = strip(List.filled(27, 0.0), 1000.0)
  far = strip(List.filled(28, 0.0), 1000.0)
  expect end_to_end(near, 10.0).class(60.0) == :partial
  expect end_to_end(far, 10.0).class(60.0) == :blocked
}

test "a hop between neighboring cells is tested too" {
  ground = strip([0.0, 0.0], 400.0)
  expect end_to_end(ground, 5.0).class(60.0) == :partial
  expect end_to_end(ground, 7.0).class(60.0) == :clear
}

test "antennas in one cell have nothing between them" {
  ground = strip([50.0], 30.0)
  expect end_to_end(ground, 0.0).class(100.0) == :clear
}

type Position = Int where 0 <= it < 16

// A generated place for an antenna.
data Pin { x: Position, y: Position, height: u8 }

const square = Grid { width: 16, height: 16 }

fn Pin.antenna(self) -> Antenna { antenna_at(@x, @y, F64(@height)) }

fn hills(seed: u64, relief: Height = 150.0, cell_size: F64 = 200.0) -> Terrain {
  landscape = terrain.Landscape {
    seed,
    relief,
    ridge_spacing: 1500.0,
    ridges: 60.0,
    roughness: 45.0,
  }

  terrain.generate(landscape, square, cell_size)
}

test "an even slope blocks nothing" (a: Pin, b: Pin, east: i8, south: i8) {
  ground = Terrain(square, 30.0, cell => F64(cell.x * east + cell.y * south))
  from = Antenna { ..a.antenna(), height: 0.1 }
  to = Antenna { ..b.antenna(), height: 0.1 }
  expect Link(ground, from, to, one_meter).class(0.0) == :clear
}

test "a link is exactly the same from either end" (seed: u64, a: Pin, b: Pin, required: Percent) {
  ground = hills(seed)
  out = Link(ground, a.antenna(), b.antenna(), one_meter)
  back = Link(ground, b.antenna(), a.antenna(), one_meter)
  count = out.span_count()
  for index in 0..count {
    if index > 0 {
      expect out.clearance(out.place(index)) == back.clearance(back.place(count - index))
    }

    expect out.dip(out.span(index)).map(dip => (dip.offset, dip.headroom))
      == back.dip(back.span(count - 1 - index)).map(dip => (-dip.offset, dip.headroom))
  }

  expect out.worst_point()?.clearance == back.worst_point()?.clearance
  expect out.class(required) == back.class(required)
}

test "a taller mast or a higher frequency is never worse" (seed: u64, a: Pin, b: Pin) {
  ground = hills(seed)
  rank = Link(ground, a.antenna(), b.antenna(), 146.0).class(60.0).rank
  taller = Antenna { ..a.antenna(), height: F64(a.height) + 10.0 }
  expect Link(ground, taller, b.antenna(), 146.0).class(60.0).rank >= rank
  expect Link(ground, a.antenna(), b.antenna(), 915.0).class(60.0).rank >= rank
}

test "the ends of every range give finite clearances" {
  ground = hills(1, each(0.0, 100_000.0), each(0.1, 1_000_000.0))
  link = end_to_end(ground, each(0.0, 100_000.0), each(0.003, 3_000_000.0))
  for index in 0..link.span_count() {
    expect link.point(index) is some(point) and point.clearance.is_finite()
  }
}

test "the worst point is deepest in the zone, and needn't be the highest" {
  // The gaps are 7 m of a 9.4 m radius, and 9 m of a 15.8 m radius.
  ground = strip([0.0, 13.0, 0.0, 0.0, 0.0, 11.0, 0.0, 0.0, 0.0, 0.0, 0.0], 100.0)
  worst = end_to_end(ground, 20.0).worst_point() else panic("the ends are apart")
  expect worst.cell == Cell { x: 5, y: 0 } and worst.distance == 500.0
  expect (worst.clearance - 56.8).abs() < 0.1
}

test "of two points that tie, the worst is the one nearer the start" {
  ground = strip([0.0, 14.0, 0.0, 14.0, 0.0], 200.0)
  expect end_to_end(ground, 20.0).worst_point()?.cell == Cell { x: 1, y: 0 }
}

test "exactly the required clearance is enough" {
  ground = strip([0.0, 14.0, 0.0], 200.0)
  link = end_to_end(ground, 20.0)
  worst = link.worst_point() else panic("the ends are apart")
  expect link.class(worst.clearance) == :clear
}

// A plain version, from the textbook, which can look at any point of a path. `ground` has the
// heights where the line passes each cell, and `start` and `end` are the antennas' altitudes.
// Unknown ground is NaN.
data ModelPath { ground: List<F64>, start: F64, end: F64, length: F64, megahertz: F64 }

fn ModelPath.new(ground: Terrain, a: Antenna, b: Antenna, megahertz: F64) -> ModelPath {
  (east, south) = (b.cell.x - a.cell.x, b.cell.y - a.cell.y)
  parts = max(east.abs(), south.abs())
  ModelPath {
    ground: List.filled_by(parts + 1, part => {
      // Dividing last keeps a cell's center exact.
      x = F64(a.cell.x) + F64(east * part) / F64(parts)
      y = F64(a.cell.y) + F64(south * part) / F64(parts)
      model_ground(ground, x, y)
    }),
    start: ground.height(a.cell) + a.height,
    end: ground.height(b.cell) + b.height,
    length: F64(east).hypot(F64(south)) * ground.cell_size,
    megahertz,
  }
}

// This blends the four cells around a point.
fn model_ground(ground: Terrain, x: F64, y: F64) -> F64 {
  var height = 0.0
  for row in 0..ground.grid.height {
    for column in 0..ground.grid.width {
      weight = max(1.0 - (x - F64(column)).abs(), 0.0) * max(1.0 - (y - F64(row)).abs(), 0.0)
      if weight == 0.0 { continue }
      cell = Cell { x: column, y: row }
      if ground.is_hole(cell) { return F64.nan() }
      height += weight * ground.height(cell)
    }
  }

  height
}

fn ModelPath.part_length(self) -> F64 { @length / F64(@ground.size - 1) }

fn ModelPath.height_in(self, part: Int, distance: F64) -> F64 {
  @ground[part] + (@ground[part + 1] - @ground[part]) * (distance / @part_length() - F64(part))
}

fn ModelPath.gap(self, distance: F64) -> F64 {
  part = (distance / @part_length()).floor().to_int_clamped(0, @ground.size - 2)
  @gap_over(@height_in(part, distance), distance)
}

fn ModelPath.gap_over(self, height: F64, distance: F64) -> F64 {
  bulge = distance * (@length - distance) * 3.0 / (8.0 * 6.371e6)
  @start + (@end - @start) * distance / @length - height - bulge
}

fn ModelPath.zone_radius(self, distance: F64) -> F64 {
  (299_792_458.0 / (@megahertz * 1e6) * distance * (@length - distance) / @length).sqrt()
}

fn ModelPath.clearance(self, distance: F64) -> F64 {
  100.0 * @gap(distance) / @zone_radius(distance)
}

fn ModelPath.clearance_in(self, part: Int, distance: F64) -> F64 {
  100.0 * @gap_over(@height_in(part, distance), distance) / @zone_radius(distance)
}

// Returns evenly spaced distances, including both limits.
fn spread(low: F64, high: F64, parts: Int) -> List<F64> {
  List.filled_by(parts + 1, part => low + (high - low) * F64(part) / F64(parts))
}

// This knows nothing of where a worst point can be. It samples each straight piece of known ground,
// and then closes in on the worst sample.
fn ModelPath.least_clearance(self) -> F64 {
  var least = F64.infinity()
  for part in 0..@ground.size - 1 {
    if @ground[part].is_nan() { continue }
    if part > 0 {
      start = F64(part) * @part_length()
      least = min(least, 100.0 * @gap_over(@ground[part], start) / @zone_radius(start))
    }

    if @ground[part + 1].is_nan() { continue }
    var low = max(F64(part) * @part_length(), 0.01)
    var high = min(F64(part + 1) * @part_length(), @length - 0.01)
    for _ in 0..8 {
      samples = spread(low, high, 32)
      worst = samples.find_min_by(distance => @clearance_in(part, distance))
        else panic("there are samples")
      least = min(least, @clearance_in(part, samples[worst]))
      (low, high) = (samples[max(worst - 1, 0)], samples[min(worst + 1, 32)])
    }
  }

  least
}

// These run from far under the distance to a handheld's worst point to far over the horizon.
const cell_sizes = [0.1, 3.0, 30.0, 200.0, 2000.0, 9000.0, 40_000.0, 1_000_000.0]

test "the worst point is the worst anywhere on the path" (
  seed: u64,
  a: Pin,
  b: Pin,
  mhz: Megahertz,
) {
  ground = hills(seed, cell_size: each(cell_sizes))
  link = Link(ground, a.antenna(), b.antenna(), mhz)
  expect (link.worst_point() is none) == (a.x == b.x and a.y == b.y)
  worst = link.worst_point() else return

  model = ModelPath(ground, a.antenna(), b.antenna(), mhz)
  expect (worst.clearance - model.least_clearance()).abs() < 1e-4
  expect (worst.clearance - model.clearance(worst.distance)).abs() < 1e-4
  expect (worst.gap - model.gap(worst.distance)).abs() < 1e-6
  expect (worst.zone_radius - model.zone_radius(worst.distance)).abs() < 1e-6

  position = worst.distance / model.part_length()
  nearest = [position - 1e-9, position + 1e-9].map(step => step.round().to_int_clamped())
  expect nearest.any(step => link.profile.cell(step) == worst.cell)
}

type Heights = List<u8> where 2 <= it.size <= 5

test "no class hides ground that's in the way" (heights: Heights, from: u8, to: u8) {
  ground = strip(heights.map(height => F64(height)), each(cell_sizes))
  a = antenna_at(0, 0, F64(from) / 2.0)
  b = antenna_at(heights.size - 1, 0, F64(to) / 2.0)
  class = Link(ground, a, b, 146.0).class(60.0)
  model = ModelPath(ground, a, b, 146.0)
  for distance in spread(0.01, model.length - 0.01, 600) {
    gap = model.gap(distance)
    if gap < 0.6 * model.zone_radius(distance) { expect class != :clear }
    if gap <= 0.0 { expect class == :blocked }
  }
}

test "the least clearance is found over jagged ground" (heights: Heights, from: u8, to: u8) {
  scale = each(0.01, 1.0, 390.0)
  ground = strip(heights.map(height => F64(height) * scale), each(cell_sizes))
  a = antenna_at(0, 0, F64(from) / 2.0)
  b = antenna_at(heights.size - 1, 0, F64(to) / 2.0)
  worst = Link(ground, a, b, 146.0).worst_point() else panic("the ends are apart")
  expect (worst.clearance - ModelPath(ground, a, b, 146.0).least_clearance()).abs() < 1e-4
}

type CellCount = Int where 1 <= it <= 100

test "a level hop's clearance doesn't depend on the cell size" (
  from: u8,
  to: u8,
  steps: CellCount,
  mhz: Megahertz,
) {
  length = each(10.0, 300.0, 27_000.0, 400_000.0)
  clearances = [1, steps].map(count => {
    ground = strip(List.filled(count + 1, 0.0), length / F64(count))
    a = antenna_at(0, 0, F64(from) / 2.0)
    b = antenna_at(count, 0, F64(to) / 2.0)
    (Link(ground, a, b, mhz).worst_point() else panic("the ends are apart")).clearance
  })

  expect (clearances[0] - clearances[1]).abs() < 1e-4
}

test "a level hop's clearance is the same over thousands of cells as over two" {
  (length, height) = (each(3000.0, 27_000.0), each(0.0, 1.5, 30.0))
  clearances = [1, 29_999].map(count => {
    ground = strip(List.filled(count + 1, 0.0), length / F64(count))
    tower = antenna_at(0, 0, 60.0)
    station = antenna_at(count, 0, height)
    (Link(ground, tower, station, 146.0).worst_point() else panic("the ends are apart")).clearance
  })

  expect (clearances[0] - clearances[1]).abs() < 1e-4
}

fn over_holes(heights: [F64], antenna: Height = 20.0) -> (Class, Cell?) {
  ground = strip(heights, 200.0)
  link = end_to_end(ground, antenna)
  (link.class(60.0), link.worst_point()?.cell)
}

test "a link across a hole is unknown, whether or not known ground is in its zone" {
  expect over_holes([0.0, each(0.0, 19.0), 0.0, nodata, 0.0, each(0.0, 19.0), 0.0]).0 == :unknown
}

test "known ground blocks a link on either side of a hole, or alone between two" {
  expect over_holes([0.0, 21.0, nodata, 0.0, 0.0]) == (:blocked, Cell { x: 1, y: 0 })
  expect over_holes([0.0, 0.0, nodata, 21.0, 0.0]) == (:blocked, Cell { x: 3, y: 0 })
  expect over_holes([0.0, nodata, 21.0, nodata, 0.0]) == (:blocked, Cell { x: 2, y: 0 })
}

test "an antenna's own foot doesn't block a link across a hole" {
  expect over_holes([0.0, nodata, 0.0], 0.0) == (:unknown, none)
}

test "a hole counts if it has any share in the ground, and not if the line only passes by" {
  var heights = List.filled(15, 0.0)
  heights[6] = nodata  // This is the cell 1,1.
  ground = ground_of(heights, 5, 30.0)
  (from, to, class) = each(
    ((0, 0), (4, 0), Class.clear),  // Along the next row.
    ((0, 1), (1, 0), :clear),       // Past its corner.
    ((1, 2), (3, 0), :clear),       // Through the center of the next cell.
    ((0, 0), (4, 1), :unknown),     // It has a quarter share.
    ((0, 0), (2, 1), :unknown),     // It has half, from each side.
    ((0, 1), (2, 2), :unknown),
  )
  a = antenna_at(from.0, from.1, 50.0)
  b = antenna_at(to.0, to.1, 50.0)
  expect Link(ground, a, b, one_meter).class(60.0) == class
}

// Punches holes in about a fifth of the cells, but not under the pins.
fn punched(ground: Terrain, seed: u64, pins: [Pin]) -> Terrain {
  var dice = random.new(seed)
  Terrain.in_order(square, ground.cell_size, index => {
    cell = square.cell_at(index)
    is_hole = dice.below(5) == 0 and not pins.any(pin => pin.antenna().cell == cell)
    if is_hole { none } else { ground.height(cell) }
  })
}

test "a link with holes has the class and clearance of its known ground, from either end" (
  seed: u64,
  a: Pin,
  b: Pin,
) {
  if a.antenna().cell == b.antenna().cell { return }
  ground = punched(hills(seed, cell_size: each(30.0, 200.0, 9000.0)), seed, [a, b])
  link = Link(ground, a.antenna(), b.antenna(), 146.0)
  model = ModelPath(ground, a.antenna(), b.antenna(), 146.0)
  least = model.least_clearance()
  expected: Class = if least <= 0.0 {
    :blocked
  } else if model.ground.any(height => height.is_nan()) {
    :unknown
  } else if least < 60.0 {
    :partial
  } else {
    :clear
  }

  expect link.class(60.0) == expected
  expect (link.worst_point() is none) == (least == F64.infinity())
  if link.worst_point() is some(worst) { expect (worst.clearance - least).abs() < 1e-4 }

  back = Link(ground, b.antenna(), a.antenna(), 146.0)
  expect back.class(60.0) == expected
  expect back.worst_point()?.clearance == link.worst_point()?.clearance
}

test "whatever fills the holes, a link that isn't unknown keeps its class" (
  seed: u64,
  a: Pin,
  b: Pin,
) {
  whole = hills(seed)
  ground = punched(whole, seed, [a, b])
  class = Link(ground, a.antenna(), b.antenna(), 146.0).class(60.0)
  change = each(-1000.0, 0.0, 20.0, 9000.0)
  filled = Terrain(square, 200.0, cell => {
    whole.height(cell) + if ground.is_hole(cell) { change } else { 0.0 }
  })

  if class != :unknown {
    expect Link(filled, a.antenna(), b.antenna(), 146.0).class(60.0) == class
  }
}
