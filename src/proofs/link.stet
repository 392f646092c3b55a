// The rules that links are proved to keep. None of this runs.
part of link

// The terms that the claims use, here and in link.stet

// A span has a tested point if all of its ground is known. One that runs into a hole is tested
// where it starts, unless that's unknown too, or is an antenna's foot.
spec fn Link.has_point(self, index: Coordinate) -> Bool {
  require index < @span_count()

  @is_span_known(index) or (index > 0 and @is_known(index))
}

// The clearance at the worst place in a span whose ground is all known.
spec fn Link.whole_span_clearance(self, index: Coordinate) -> Clearance {
  require index < @span_count(), @is_span_known(index)

  @clearance(@worst_place(index, @span(index)))
}

// The clearance at any span's tested point, even if a hole leaves only its start known.
spec fn Link.known_part_clearance(self, index: Coordinate) -> Clearance {
  require index < @span_count(), @has_point(index)

  if @is_span_known(index) { @whole_span_clearance(index) } else { @clearance(@place(index)) }
}

spec fn Link.is_sight_line_open(self) -> Bool {
  (every step in 1..@span_count() {
    if @is_known(step) { @clearance(@place(step)) > 0.0 }
  })
    and every index in 0..@span_count() {
      if @is_span_known(index) { @whole_span_clearance(index) > 0.0 }
    }
}

pub spec fn Link.is_all_known(self) -> Bool {
  every step in 0..@span_count() { @is_known(step) }
}

spec fn Link.has_terrain_in_zone(self, required: Percent) -> Bool {
  any index in 0..@span_count() {
    @is_span_known(index) and @whole_span_clearance(index) < required
  }
}

// The offset is `step / steps` of the way along a path. The 5 mm allows for rounding.
spec fn is_at_step(offset: F64, length: F64, step: Int, steps: Int) -> Bool {
  opaque
  (offset + length / 2.0 - F64(step) * (length / F64(steps))).abs() <= 0.005
}

// The zone has some width here, and the headroom is far from overflowing.
spec fn Link.can_test(self, place: Place) -> Bool {
  @span_count() > 0 and place.offset.abs() <= @length / 2.0 - 0.01 and place.headroom.abs() <= 1e8
}

// The rules. They follow from the claims of `Link.class` and `Link.worst_point`, which say in the
// terms above what class a link has, and which of its points is the worst.

// A row of the table can't contradict itself. An unknown link's row has no clearance.
pub proof fn the_worst_point_explains_the_class(link: Link, required: Percent) {
  claim if link.class(required) returns class and link.worst_point() returns some(worst) {
    (class == :blocked) == (worst.clearance <= 0.0)
      and if class != :unknown { (class == :partial) == (0.0 < worst.clearance < required) }
  }

  claim if link.class(required) returns class and link.worst_point() returns none {
    class == if link.profile.from == link.profile.to { :clear } else { :unknown }
  }
}

pub proof fn less_clearance_is_never_better(tight: Link, roomy: Link, required: Percent) {
  claim if tight.worst_point() returns some(low)
      and roomy.worst_point() returns some(high)
      and tight.class(required) returns tight_class
      and roomy.class(required) returns roomy_class {
    if low.clearance <= high.clearance and roomy_class != :unknown {
      tight_class.rank <= roomy_class.rank
    }
  }
}

pub proof fn asking_for_less_is_never_worse(link: Link, lower: Percent, higher: Percent) {
  require lower <= higher
  claim if link.class(lower) returns lenient and link.class(higher) returns strict {
    lenient.rank >= strict.rank
  }
}

pub proof fn no_link_is_open_across_a_hole(
  link: Link,
  required: Percent,
  step: Coordinate,
  cell: Cell,
) {
  require step <= link.profile.steps(), link.profile.has_share(cell, step)
  require link.terrain.grid.has(cell), link.terrain.is_hole(cell)
  claim not link.is_all_known()
  claim if link.class(required) returns class { class == :unknown or class == :blocked }

  profile.only_a_crossings_cells_have_a_share(link.profile, step, cell)
}

// The antennas' heights have no say in which ground is known.
pub proof fn no_height_clears_unknown_ground(link: Link, raised: Link, required: Percent) {
  require identical(raised.terrain, link.terrain), raised.profile == link.profile
  require not link.is_all_known()
  claim raised.class(required) != :clear
}

// So the claims about known ground cover all of a path that no hole has a share in.
pub proof fn only_a_hole_makes_ground_unknown(link: Link, step: Coordinate) {
  require step <= link.profile.steps(), not link.is_known(step)
  claim any cell: Cell {
    link.terrain.grid.has(cell)
      and link.terrain.is_hole(cell)
      and link.profile.has_share(cell, step)
  }

  spec crossing = link.profile.crossing(step)
  profile.stays_on_the_map(link.profile, link.terrain.grid, step)
  profile.only_a_crossings_cells_have_a_share(link.profile, step, crossing.cell)
}

pub proof fn filling_the_holes_keeps_the_class(
  ground: Terrain,
  filled: Terrain,
  from: Antenna,
  to: Antenna,
  radio: Radio,
) {
  require filled.agrees_with(ground), ground.grid.has(from.cell), ground.grid.has(to.cell)
  require not ground.is_hole(from.cell), not ground.is_hole(to.cell)
  claim if Link(ground, from, to, radio.frequency) returns link
      and Link(filled, from, to, radio.frequency) returns refilled
      and link.class(radio.required) returns class
      and refilled.class(radio.required) returns new_class {
    class == :unknown or new_class == class
  }

  known_ground_stays(
    Link(ground, from, to, radio.frequency),
    Link(filled, from, to, radio.frequency),
  )
}

// Facts about rounding and holes that the claims rest on

proof fn is_at_least_its_longer_side(squared: Int, side: Coordinate, cell_size: Length) {
  require side * side <= squared <= 2_000_000_000_000
  claim 0.09 * F64(side) <= F64(squared).sqrt() * cell_size <= 2e12

  prove F64(side) * F64(side) <= F64(squared) * 1.0001
  prove 0.99 * F64(side) <= F64(squared).sqrt()
}

proof fn crossings_are_evenly_spaced(length: F64, step: Coordinate, steps: Coordinate) {
  require 0 < step < steps, 0.0 <= length <= 2e12

  spec offset = (F64(step) / F64(steps) - F64(steps - step) / F64(steps)) * length / 2.0
  claim is_at_step(offset, length, step, steps)
}

proof fn antennas_are_at_the_ends(length: F64, steps: Coordinate) {
  require 0 < steps, 0.0 <= length <= 2e12
  claim is_at_step(-length / 2.0, length, 0, steps)
  claim is_at_step(length / 2.0, length, steps, steps)
}

// The smallest cell leaves room for both margins, however the offsets were rounded.
proof fn a_span_has_room(from: F64, to: F64, length: F64, index: Coordinate, steps: Coordinate) {
  require index < steps, 0.09 * F64(steps) <= length <= 2e12
  require is_at_step(from, length, index, steps), is_at_step(to, length, index + 1, steps)
  require if index == 0 { from == -length / 2.0 }
  require if index + 1 == steps { to == length / 2.0 }

  spec limit = length / 2.0 - 0.01
  spec start = if index == 0 { -limit } else { from }
  spec end = if index + 1 == steps { limit } else { to }
  claim -1e12 <= from <= start < end <= to <= 1e12
  claim to - from >= 0.04 and end - start >= 0.04
  claim -limit <= start and end <= limit

  prove from + 0.07 <= to
  prove if index > 0 { -length / 2.0 + 0.07 <= from }
  prove if index + 1 < steps { to <= length / 2.0 - 0.07 }
}

proof fn a_crossing_is_outside_the_margins(
  offset: F64,
  length: F64,
  step: Coordinate,
  steps: Coordinate,
) {
  require 0 < step < steps, 0.09 * F64(steps) <= length <= 2e12
  require is_at_step(offset, length, step, steps)
  claim offset.abs() <= length / 2.0 - 0.01
}

proof fn headroom_stays_in_range(span: Span, offset: F64, most: F64) {
  require -1e12 <= span.from.offset <= offset <= span.to.offset <= 1e12
  require span.to.offset - span.from.offset >= 0.04
  require span.from.headroom.abs() <= most, span.to.headroom.abs() <= most, 1.0 <= most <= 1e9
  claim span.place_at(offset).headroom.abs() <= most + 1.0
}

proof fn a_part_of_a_span_stays_in_range(span: Span, from: Place, to: Place) {
  require -1e12 <= span.from.offset <= from.offset < to.offset <= span.to.offset <= 1e12
  require span.to.offset - span.from.offset >= 0.04, to.offset - from.offset >= 0.04
  require span.from.headroom.abs() <= 1e7, span.to.headroom.abs() <= 1e7
  require identical(from, span.from) or identical(from, span.place_at(from.offset))
  require identical(to, span.to) or identical(to, span.place_at(to.offset))
  claim from.headroom.abs() <= 2e7 and to.headroom.abs() <= 2e7
  claim every offset: F64 {
    if from.offset <= offset <= to.offset {
      Span { from, to }.place_at(offset).headroom.abs() <= 1e8
    }
  } by {
    headroom_stays_in_range(Span { from, to }, offset, 2e7)
  }
}

proof fn a_clearance_is_finite(wavelength: F64, length: F64, place: Place) {
  require 9e-5 <= wavelength <= 1e5, 0.09 <= length <= 2e12
  require place.offset.abs() <= length / 2.0 - 0.01, place.headroom.abs() <= 1e8

  spec product = (length / 2.0 + place.offset) * (length / 2.0 - place.offset)
  spec gap = place.headroom - bulge_rate * product
  claim (100.0 * gap / (wavelength / length * product).sqrt()).is_finite()
}

// The same link, over ground that differs at most where the first one's has holes.
spec fn Link.is_filled_as(self, filled: Link) -> Bool {
  filled.terrain.grid == @terrain.grid
    and filled.profile == @profile
    and identical(filled.length, @length)
    and identical(filled.start_height, @start_height)
    and identical(filled.end_height, @end_height)
    and identical(filled.start_altitude, @start_altitude)
    and identical(filled.end_altitude, @end_altitude)
    and identical(filled.wavelength, @wavelength)
    and filled.terrain.agrees_with(@terrain)
}

proof fn a_known_place_stays(link: Link, filled: Link, step: Coordinate) {
  require link.is_filled_as(filled), 0 < link.span_count(), step <= link.span_count()
  require link.is_known(step)
  claim filled.is_known(step) and identical(filled.place(step), link.place(step))

  profile.stays_on_the_map(link.profile, link.terrain.grid, step)
}

proof fn a_known_span_stays(link: Link, filled: Link, index: Coordinate) {
  require link.is_filled_as(filled), index < link.span_count(), link.is_span_known(index)
  claim filled.is_span_known(index)
    and filled.whole_span_clearance(index) == link.whole_span_clearance(index)

  a_known_place_stays(link, filled, index)
  a_known_place_stays(link, filled, index + 1)
}

proof fn known_ground_stays(link: Link, filled: Link) {
  require link.is_filled_as(filled)
  claim every step in 0..link.span_count() {
    if link.is_known(step) {
      filled.is_known(step) and identical(filled.place(step), link.place(step))
    }
  } by {
    if link.is_known(step) { a_known_place_stays(link, filled, step) }
  }

  claim every index in 0..link.span_count() {
    if link.is_span_known(index) {
      filled.is_span_known(index)
        and filled.whole_span_clearance(index) == link.whole_span_clearance(index)
    }
  } by {
    if link.is_span_known(index) { a_known_span_stays(link, filled, index) }
  }
}
