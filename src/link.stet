// Tests the ground between two antennas against their sight line and the first Fresnel zone.
// All lengths are in meters.
//
// The code runs from a link's antennas to its class. `Link.new` lays out the path, and `Link.place`
// finds the ground where that passes each cell. `Link.clearance` measures a place against the zone,
// `Link.worst_place` finds the least clearance between two cells, and `Link.class` judges them all.
// `Link.worst_point` then names the worst of them for the table.
//
// proofs/link.stet has the rules that links keep, and defines the terms in the claims below.
import ./grid { Cell, Coordinate }
import ./profile { Profile }
import ./terrain { Height, Length, Percent, Terrain }

part proofs/link

const speed_of_light = 299.792458  // In meters per microsecond, to go with megahertz.

// Air bends radio waves toward the ground, as if the earth were a third larger than it is.
const effective_earth_radius = 6_371_000.0 * 4.0 / 3.0

// At distances d1 and d2 from a path's ends, the earth bulges by this much times d1 * d2.
const bulge_rate = 1.0 / (2.0 * effective_earth_radius)

// This much of a path is left out next to each antenna, where the zone narrows to nothing. It's
// less than half of the smallest cell.
const antenna_margin = 0.01

// This is the whole radio spectrum.
pub type Megahertz = F64 where 0.003 <= it <= 3_000_000.0, "has to be from 0.003 to 3,000,000 MHz"

// `required` is how much of the zone's radius has to be free of terrain for a link to be clear.
pub data Radio { frequency: Megahertz, required: Percent }

// The height is above the ground.
pub data Antenna { cell: Cell, height: Height }

// A higher rank is better.
pub table Class | rank: Int | title: Str {
  blocked       | 0         | "blocked"
  unknown       | 1         | "unknown"
  partial       | 2         | "partially obstructed"
  clear         | 3         | "clear"
}

// A gap as a percentage of the zone's radius. At 0 the ground touches the sight line, and at 100 it
// touches the edge of the zone.
pub type Clearance = F64 where not it.is_nan()

pub data Point {
  cell: Cell,     // The profile's nearest cell, along the path.
  distance: F64,  // From the link's start.
  gap: F64,       // From the ground up to the sight line. It's negative if the ground is higher.
  zone_radius: F64,
  clearance: Clearance,
}

pub type Link {
  terrain: read Terrain,
  profile: Profile,
  pub readonly length: F64,
  start_height: Height,
  end_height: Height,
  start_altitude: F64,
  end_altitude: F64,
  wavelength: F64,
}
  claim @terrain.grid.has(@profile.from) and @terrain.grid.has(@profile.to)
  claim not @terrain.is_hole(@profile.from) and not @terrain.is_hole(@profile.to)

  // These follow from the options' limits, with room for rounding, and keep a clearance finite.
  claim 0.09 * F64(@profile.steps()) <= @length <= 2e12
  claim @start_altitude.abs() <= 2e6 and @end_altitude.abs() <= 2e6
  claim 9e-5 <= @wavelength <= 1e5

pub fn Link.new(terrain: Terrain, from: Antenna, to: Antenna, frequency: Megahertz) -> Link {
  require terrain.grid.has(from.cell), terrain.grid.has(to.cell)
  require not terrain.is_hole(from.cell), not terrain.is_hole(to.cell)

  claim never panics
  claim identical(result.terrain, terrain)
  claim result.profile == Profile { from: from.cell, to: to.cell }
  claim result.start_height == from.height and result.end_height == to.height
  claim identical(result.start_altitude, terrain.height(from.cell) + from.height)
  claim identical(result.end_altitude, terrain.height(to.cell) + to.height)

  // A wave travels 299,792,458 m in a second.
  claim (result.wavelength * frequency * 1e6 - 299_792_458.0).abs() <= 1e-6

  // The length is the distance between the cells' centers.
  spec across = Int(to.cell.x) - from.cell.x
  spec down = Int(to.cell.y) - from.cell.y
  spec squared = F64(across * across + down * down) * terrain.cell_size * terrain.cell_size
  claim (result.length * result.length - squared).abs() <= 1e-14 * squared + 1e-20

  east = to.cell.x - from.cell.x
  south = to.cell.y - from.cell.y
  proof is_at_least_its_longer_side(
    east * east + south * south,
    max(east.abs(), south.abs()),
    terrain.cell_size,
  )
  Link {
    terrain,
    profile: Profile { from: from.cell, to: to.cell },
    length: F64(east * east + south * south).sqrt() * terrain.cell_size,
    start_height: from.height,
    end_height: to.height,
    start_altitude: terrain.height(from.cell) + from.height,
    end_altitude: terrain.height(to.cell) + to.height,
    wavelength: speed_of_light / frequency,
  }
}

// A place on a link's path. `offset` is how far it is past the middle, so the same place from the
// other end differs only in that sign, and every result rounds the same way from both ends.
// `headroom` is the gap that a flat earth would leave.
data Place { offset: F64, headroom: F64 }

// The piece of a path from one cell to the next. The ground runs straight along it, and so does the
// headroom.
data Span { from: Place, to: Place }

fn Span.place_at(self, offset: F64) -> Place {
  weighted = @from.headroom * (@to.offset - offset) + @to.headroom * (offset - @from.offset)
  Place { offset, headroom: weighted / (@to.offset - @from.offset) }
}

fn Link.span_count(self) -> Coordinate { @profile.steps() }

// Returns true if no hole has a share in the ground's height where the line passes a cell.
fn Link.is_known(self, step: Coordinate) -> Bool {
  proved require step <= @span_count()
  claim never panics

  if step == 0 or step == @span_count() { return true }

  // On a line through the cell's center, `beside` is that cell again.
  crossing = @profile.crossing(step)
  proof profile.stays_on_the_map(@profile, @terrain.grid, step)
  not @terrain.is_hole(crossing.cell) and not @terrain.is_hole(crossing.beside)
}

fn Link.is_span_known(self, index: Coordinate) -> Bool {
  proved require index < @span_count()

  @is_known(index) and @is_known(index + 1)
}

// A blocked link may have unknown ground too, which its class doesn't show.
pub fn Link.has_unknown_ground(self) -> Bool {
  claim never panics
  claim terminates
  claim result == not @is_all_known()

  for step in 0..@span_count() {
    if not @is_known(step) { return true }
  }

  false
}

// Returns the place where the line passes a cell of the profile.
fn Link.place(self, step: Coordinate) -> Place {
  proved require 0 < @span_count() and step <= @span_count() and @is_known(step)
  claim never panics
  claim result.headroom.abs() <= 1e7
  claim is_at_step(result.offset, @length, step, @span_count())
  claim if 0 < step < @span_count() { @can_test(result) }
  claim if step == 0 { result.offset == -@length / 2.0 }
  claim if step == @span_count() { result.offset == @length / 2.0 }

  proof antennas_are_at_the_ends(@length, @span_count())
  if step == 0 {
    return Place { offset: -@length / 2.0, headroom: @start_height }
  }

  if step == @span_count() {
    return Place { offset: @length / 2.0, headroom: @end_height }
  }

  crossing = @profile.crossing(step)
  proof profile.stays_on_the_map(@profile, @terrain.grid, step)
  proof crossings_are_evenly_spaced(@length, step, @span_count())

  // This is the ground right under the line. The nearest cell's own height won't do, because on a
  // hillside it can be meters higher, and would block links that run along an even slope.
  ground = @terrain.height(crossing.cell) * (1.0 - crossing.lean)
    + @terrain.height(crossing.beside) * crossing.lean
  sight_line = @start_altitude * crossing.left + @end_altitude * crossing.along
  offset = (crossing.along - crossing.left) * @length / 2.0
  proof a_crossing_is_outside_the_margins(offset, @length, step, @span_count())
  Place { offset, headroom: sight_line - ground }
}

fn Link.span(self, index: Coordinate) -> Span {
  proved require index < @span_count() and @is_span_known(index)

  Span { from: @place(index), to: @place(index + 1) }
}

// Returns d1 * d2, for a place's distances d1 and d2 from the two ends.
fn Link.distance_product(self, place: Place) -> F64 {
  (@length / 2.0 + place.offset) * (@length / 2.0 - place.offset)
}

fn Link.gap(self, place: Place) -> F64 { place.headroom - bulge_rate * @distance_product(place) }

fn Link.zone_radius(self, place: Place) -> F64 {
  (@wavelength / @length * @distance_product(place)).sqrt()
}

fn Link.clearance(self, place: Place) -> Clearance {
  proved require @can_test(place)
  claim never panics
  claim result.is_finite()
  claim if @gap(place) <= 0.0 { result <= 0.0 }

  proof a_clearance_is_finite(@wavelength, @length, place)
  100.0 * @gap(place) / @zone_radius(place)
}

// Returns the place inside a span where the clearance stops falling and starts to rise, if any.
//
// At an offset x, the clearance's derivative has the sign of constant + linear * x - cubic * x^3,
// where cubic is positive. Only the middle one of three roots is a rise through 0, so there's at
// most one dip. Newton's method, started as near to x = 0 as the span allows, moves outward to that
// root and never passes it. So there's no dip if it leaves the span, or if the curve stops rising.
fn Link.dip(self, span: Span) -> Place? {
  proved require span.from.offset.is_finite() and span.to.offset.is_finite()
  claim terminates
  claim if result is some(dip) {
    span.from.offset < dip.offset < span.to.offset and identical(dip, span.place_at(dip.offset))
  }

  Span { from, to } = span
  half_squared = @length * @length / 4.0
  cubic = bulge_rate * (to.offset - from.offset)
  linear = from.headroom * to.offset - to.headroom * from.offset + cubic * half_squared
  constant = (to.headroom - from.headroom) * half_squared

  var x = if from.offset > 0.0 { from.offset } else if to.offset < 0.0 { to.offset } else { 0.0 }
  loop {
    // Each step moves x outward, and a larger float has larger bits.
    decreases Int(u64.max_value() >> 1) - Int(x.abs().bits())

    bend = cubic * x * x
    rise = linear - 3.0 * bend
    next = x - (constant + (linear - bend) * x) / rise

    // Nearly every span fails this, but by any of its parts, so `and` would make the map slower.
    if not ((rise > 0.0) & (from.offset < next) & (next < to.offset)) { return none }
    if next.abs() <= x.abs() { return span.place_at(next) }
    x = next
  }
}

// A span's least clearance is at its dip or at one of its ends. Its far end is left to the next
// span, if there is one. The map runs this for every span, so it's inline.
inline fn Link.worst_place(self, index: Coordinate, span: Span) -> Place {
  proved require index < @span_count() and @is_span_known(index) and identical(span, @span(index))
  claim never panics
  claim terminates
  claim @can_test(result)

  // It's in the span, and no nearer to an antenna than a centimeter.
  claim span.from.offset <= result.offset <= span.to.offset
  claim result.offset.abs() <= @length / 2.0 - 0.01

  // It's no worse than the span's start, or than a place that's a centimeter from an antenna.
  claim if index > 0 { @clearance(result) <= @clearance(span.from) }
  claim if index == 0 {
    @clearance(result) <= @clearance(span.place_at(-(@length / 2.0 - 0.01)))
  }

  claim if index + 1 == @span_count() {
    @clearance(result) <= @clearance(span.place_at(@length / 2.0 - 0.01))
  }

  proof a_span_has_room(span.from.offset, span.to.offset, @length, index, @span_count())
  limit = @length / 2.0 - antenna_margin
  is_last = index + 1 == @span_count()
  from = if index == 0 { span.place_at(-limit) } else { span.from }
  to = if is_last { span.place_at(limit) } else { span.to }
  proof a_part_of_a_span_stays_in_range(span, from, to)

  var worst = from
  if @dip(Span { from, to }) is some(dip) and @clearance(dip) < @clearance(worst) { worst = dip }
  if is_last and @clearance(to) < @clearance(worst) { worst = to }
  worst
}

// A link is blocked if known ground reaches its sight line. Otherwise it's unknown if any of its
// ground is, and partially obstructed if ground enters the required part of the zone.
pub fn Link.class(self, required: Percent) -> Class {
  claim never panics
  claim terminates
  claim (result == :blocked) == not @is_sight_line_open()
  claim (result == :unknown) == (@is_sight_line_open() and not @is_all_known())
  claim (result == :partial)
    == (@is_sight_line_open() and @is_all_known() and @has_terrain_in_zone(required))

  if @span_count() == 0 { return :clear }

  // This starts at the far end, since a low receiver is most often hidden by a hill near it.
  // Keeping each place for the next span saves working it out twice.
  var is_partial = false, is_unknown = false
  var previous: Place? = @place(@span_count())
  for index in reverse 0..@span_count() {
    invariant (previous is not none) == @is_known(index)
    invariant if previous is some(to) { identical(to, @place(index)) }
    invariant every done in index..@span_count() {
      if @is_span_known(done) { @whole_span_clearance(done) > 0.0 }
    }

    invariant every done in max(index, 1)..@span_count() {
      if @is_known(done) { @clearance(@place(done)) > 0.0 }
    }

    invariant is_unknown == any done in index..@span_count() { not @is_known(done) }
    invariant is_partial == any done in index..@span_count() {
      @is_span_known(done) and @whole_span_clearance(done) < required
    }

    // Known ground beyond a hole may still block the link.
    if not @is_known(index) {
      is_unknown = true
      previous = none
      continue
    }

    // Most blocked links are blocked at a cell, whose gap is quicker to test than a whole span.
    from = @place(index)
    if index > 0 and @gap(from) <= 0.0 { return :blocked }

    if previous is some(to) {
      clearance = @clearance(@worst_place(index, Span { from, to }))
      if clearance <= 0.0 { return :blocked }
      if clearance < required { is_partial = true }
    } else if index > 0 and @clearance(from) <= 0.0 {
      // This span runs into a hole, so `from` is its only tested point. The rule goes by clearance,
      // and the gap's test is only a shortcut: no claim says that a tiny gap can't round to a
      // clearance of 0.
      return :blocked
    }

    previous = from
  }

  if is_unknown { :unknown } else if is_partial { :partial } else { :clear }
}

// Returns the worst point on a span's known ground, if it has any. In a span that runs into a hole,
// that's the place where it starts, unless that's an antenna's foot.
fn Link.point(self, index: Coordinate) -> Point? {
  proved require index < @span_count()
  claim never panics
  claim terminates
  claim (result is none) == not @has_point(index)
  claim if result is some(point) { point.clearance == @known_part_clearance(index) }
  claim if result is some(point) and index > 0 { point.clearance <= @clearance(@place(index)) }

  if not @is_span_known(index) {
    return if index > 0 and @is_known(index) { @point_at(@place(index), index) } else { none }
  }

  span = @span(index)
  place = @worst_place(index, span)
  is_nearer_start = place.offset - span.from.offset <= span.to.offset - place.offset
  @point_at(place, if is_nearer_start { index } else { index + 1 })
}

fn Link.point_at(self, place: Place, nearest_step: Coordinate) -> Point {
  proved require @can_test(place) and nearest_step <= @span_count()

  Point {
    cell: @profile.cell(nearest_step),
    distance: @length / 2.0 + place.offset,
    gap: @gap(place),
    zone_radius: @zone_radius(place),
    clearance: @clearance(place),
  }
}

// Returns the point on known ground with the least clearance. That needn't be the point with the
// smallest gap, since the zone is widest in the middle. It's none if both antennas are in one cell,
// or if no ground between them is known.
pub fn Link.worst_point(self) -> Point? {
  claim never panics
  claim terminates
  claim (result is none) == every index in 0..@span_count() { not @has_point(index) }
  claim if @is_all_known() { (result is none) == (@profile.from == @profile.to) }
  claim if result is some(worst) {
    every index in 0..@span_count() {
      if @is_span_known(index) { worst.clearance <= @whole_span_clearance(index) }
    }
  }

  claim if result is some(worst) {
    every step in 1..@span_count() {
      if @is_known(step) { worst.clearance <= @clearance(@place(step)) }
    }
  }

  claim if result is some(worst) {
    any index in 0..@span_count() {
      @has_point(index)
        and identical(result, @point(index))
        and worst.clearance == @known_part_clearance(index)
    }
  }

  var worst: Point? = none
  for index in 0..@span_count() {
    point = @point(index) else continue
    if worst is some(earlier) and earlier.clearance <= point.clearance { continue }
    worst = point
  }

  worst
}
