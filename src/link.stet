// Tests the ground between two antennas against their sight line and the first Fresnel zone.
// All lengths are in meters.
import ./grid { Cell, Coordinate }
import ./profile { Profile }
import ./terrain { Height, Percent, Terrain }

const speed_of_light = 299.792458  // In meters per microsecond, to go with megahertz.

// Air bends radio waves toward the ground, as if the earth were a third larger than it is.
const effective_earth_radius = 6_371_000.0 * 4.0 / 3.0

// This is the whole radio spectrum.
pub type Megahertz = F64 where 0.003 <= it <= 3_000_000.0, "has to be from 0.003 to 3,000,000 MHz"

// `required` is how much of the zone's radius has to be free of terrain for a link to be clear.
pub data Radio { frequency: Megahertz, required: Percent }

// The height is above the ground.
pub data Antenna { cell: Cell, height: Height }

// A higher rank is better.
pub table Class | rank: Int | title: Str {
  blocked       | 0         | "blocked"
  partial       | 1         | "partially obstructed"
  clear         | 2         | "clear"
}

// A gap as a percentage of the zone's radius. At 0 the ground touches the sight line, and at 100 it
// touches the edge of the zone.
pub type Clearance = F64 where not it.is_nan()

pub data Point {
  cell: Cell,
  distance: F64,  // From the link's start.
  gap: F64,       // From the ground up to the sight line. It's negative if the ground is higher.
  zone_radius: F64,
  clearance: Clearance,
}

pub type Link {
  terrain: read Terrain,
  profile: Profile,
  pub readonly length: F64,
  start_altitude: F64,
  end_altitude: F64,
  wavelength: F64,
}
  claim @terrain.grid.has(@profile.from) and @terrain.grid.has(@profile.to)

pub fn Link.new(terrain: Terrain, from: Antenna, to: Antenna, frequency: Megahertz) -> Link {
  require terrain.grid.has(from.cell), terrain.grid.has(to.cell)

  east = to.cell.x - from.cell.x
  south = to.cell.y - from.cell.y
  Link {
    terrain,
    profile: Profile { from: from.cell, to: to.cell },
    length: F64(east * east + south * south).sqrt() * terrain.cell_size,
    start_altitude: terrain.height(from.cell) + from.height,
    end_altitude: terrain.height(to.cell) + to.height,
    wavelength: speed_of_light / frequency,
  }
}

fn Link.point_count(self) -> Coordinate { @profile.crossing_count() }

fn Link.point(self, index: Coordinate) -> Point {
  crossing = @profile.crossing(index)

  // This is the ground right under the line. The nearest cell's own height won't do, because on a
  // hillside it can be meters higher, and would block links that run along an even slope.
  ground = @terrain.height(crossing.cell) * (1.0 - crossing.lean)
    + @terrain.height(crossing.beside) * crossing.lean
  sight_line = @start_altitude * crossing.left + @end_altitude * crossing.along

  // For distances d1 and d2 to the two ends, this is d1 * d2 / (d1 + d2).
  reach = crossing.along * crossing.left * @length
  earth_bulge = reach * @length / (2.0 * effective_earth_radius)
  zone_radius = (@wavelength * reach).sqrt()
  gap = sight_line - ground - earth_bulge
  Point {
    cell: crossing.cell,
    distance: crossing.along * @length,
    gap,
    zone_radius,
    clearance: 100.0 * gap / zone_radius,
  }
}

spec fn Link.is_sight_line_open(self) -> Bool {
  every index in 0..@point_count() { @point(index).clearance > 0.0 }
}

spec fn Link.has_terrain_in_zone(self, required: Percent) -> Bool {
  any index in 0..@point_count() { @point(index).clearance < required }
}

pub fn Link.class(self, required: Percent) -> Class {
  claim (result == :blocked) == not @is_sight_line_open()
  claim (result == :partial) == (@is_sight_line_open() and @has_terrain_in_zone(required))

  // This starts at the far end, since a low receiver is most often hidden by a hill near it.
  var class = Class.clear
  for index in reverse 0..@point_count() {
    clearance = @point(index).clearance
    if clearance <= 0.0 { return :blocked }
    if clearance < required { class = :partial }
  }

  class
}

// Returns the point with the least clearance, or none if both antennas are in one cell. That
// needn't be the point with the smallest gap, since the zone is widest in the middle.
pub fn Link.worst_point(self) -> Point? {
  claim (result is none) == (@profile.from == @profile.to)
  claim if result is some(worst) {
    every index in 0..@point_count() { worst.clearance <= @point(index).clearance }
  }

  claim if result is some(worst) {
    any index in 0..@point_count() { identical(worst, @point(index)) }
  }

  if @point_count() == 0 { return none }
  var worst = @point(0)
  for index in 1..@point_count() {
    invariant any earlier in 0..index { identical(worst, @point(earlier)) }

    point = @point(index)
    if point.clearance < worst.clearance { worst = point }
  }

  worst
}

// A row of the table can't contradict itself.
pub proof fn the_worst_point_explains_the_class(link: Link, required: Percent) {
  claim if link.class(required) returns class and link.worst_point() returns some(worst) {
    (class == :blocked) == (worst.clearance <= 0.0)
      and (class == :partial) == (0.0 < worst.clearance < required)
  }
}

pub proof fn less_clearance_is_never_better(tight: Link, roomy: Link, required: Percent) {
  claim if tight.worst_point() returns some(low)
      and roomy.worst_point() returns some(high)
      and tight.class(required) returns tight_class
      and roomy.class(required) returns roomy_class {
    if low.clearance <= high.clearance { tight_class.rank <= roomy_class.rank }
  }
}

pub proof fn asking_for_less_is_never_worse(link: Link, lower: Percent, higher: Percent) {
  require lower <= higher
  claim if link.class(lower) returns lenient and link.class(higher) returns strict {
    lenient.rank >= strict.rank
  }
}
