// How tall an antenna would make a link clear.
import parallel
import ./grid { Cell, Coordinate }
import ./link { Antenna, Link }
import ./profile { Profile }
import ./site { Site }
import ./survey { Hop, Survey }
import ./terrain { Height }

// A height in whole tenths of a meter, up to the limit for an antenna.
pub type Tenths = Int where 0 <= it <= tallest
const tallest = 1_000_000

// Dividing gives the same float as reading the height's decimals. Multiplying by 0.1 wouldn't.
pub fn to_meters(tenths: Tenths) -> Height { F64(tenths) / 10.0 }

// What one end of a link needs, while the other keeps its own height.
pub type Mast =
  | height(Tenths)  // The least that makes the link clear.
  | hopeless        // The ground is all known, and no height will do.
  | unknown         // Some of the ground is unknown, so nobody can say.

pub data Advice { from: Site, to: Site, from_mast: Mast, to_mast: Mast }

// Returns advice for each hop that's blocked or partially obstructed, in order.
pub fn advise_all(survey: Survey, hops: [Hop]) -> List<Advice> {
  spec wanted = hops.filter(hop => hop.class != :clear and hop.class != :unknown)
  claim result.size == wanted.size
  claim every index, hop in wanted { identical(result[index], advise(survey, hop.from, hop.to)) }

  obstructed = hops.filter(hop => hop.class is :blocked | :partial)
  parallel.map(obstructed, hop => advise(survey, hop.from, hop.to))
}

spec fn with_mast(site: Site, tenths: Tenths) -> Site {
  Site { ..site, antenna: Antenna { cell: site.antenna.cell, height: F64(tenths) / 10.0 } }
}

fn advise(survey: Survey, from: Site, to: Site) -> Advice {
  claim identical(result.from, from) and identical(result.to, to)

  // With its figure, a site has a clear link in the table. With a tenth of a meter less, it hasn't.
  claim if result.from_mast is :height(tenths) {
    survey.hop(with_mast(from, tenths), to).class == :clear
      and if tenths > 0 { survey.hop(with_mast(from, tenths - 1), to).class != :clear }
  }

  claim if result.to_mast is :height(tenths) {
    survey.hop(from, with_mast(to, tenths)).class == :clear
      and if tenths > 0 { survey.hop(from, with_mast(to, tenths - 1)).class != :clear }
  }

  // There's a figure exactly when 100,000 m would do.
  claim (result.from_mast is :height(_))
    == (survey.hop(with_mast(from, 1_000_000), to).class == :clear)
  claim (result.to_mast is :height(_))
    == (survey.hop(from, with_mast(to, 1_000_000)).class == :clear)

  // Both ends are unknown if any of the path's ground is, and otherwise neither is.
  claim if Link(survey.terrain, from.antenna, to.antenna, survey.radio.frequency) returns path {
    (result.from_mast is :unknown) == not path.is_all_known()
      and (result.to_mast is :unknown) == not path.is_all_known()
  }

  (start, end) = (from.antenna, to.antenna)
  direct = Link(survey.terrain, start, end, survey.radio.frequency)
  if direct.has_unknown_ground() {
    proof {
      spec (frequency, required) = (survey.radio.frequency, survey.radio.required)
      spec from_raised = Link(survey.terrain, with_mast(from, tallest).antenna, end, frequency)
      spec to_raised = Link(survey.terrain, start, with_mast(to, tallest).antenna, frequency)
      link.no_height_clears_unknown_ground(direct, from_raised, required)
      link.no_height_clears_unknown_ground(direct, to_raised, required)
    }

    return Advice { from, to, from_mast: :unknown, to_mast: :unknown }
  }

  Advice {
    from,
    to,
    from_mast: least_height(height => is_clear(survey, Antenna { ..start, height }, end)),
    to_mast: least_height(height => is_clear(survey, start, Antenna { ..end, height })),
  }
}

// Heights are tried by the table's own test, since a formula for them could round the other way.
fn is_clear(survey: Survey, from: Antenna, to: Antenna) -> Bool {
  Link(survey.terrain, from, to, survey.radio.frequency).class(survey.radio.required) == :clear
}

// Raising an antenna lifts the sight line all along the path, and leaves the zone's radius alone.
// So every height above one that's enough is enough too, and the search can halve its range.
fn least_height(is_enough: pure fn(Height) -> Bool) -> Mast {
  claim result is not :unknown
  claim (result is :hopeless) == not is_enough(to_meters(tallest))
  claim if result is :height(tenths) {
    is_enough(to_meters(tenths)) and if tenths > 0 { not is_enough(to_meters(tenths - 1)) }
  }

  if not is_enough(to_meters(tallest)) { return :hopeless }

  var too_low = -1, enough = tallest
  while enough - too_low > 1 {
    invariant -1 <= too_low < enough <= tallest and is_enough(to_meters(enough))
    invariant if too_low >= 0 { not is_enough(to_meters(too_low)) }

    middle = (too_low + enough) / 2
    if is_enough(to_meters(middle)) { enough = middle } else { too_low = middle }
  }

  :height(enough)
}

// Nobody is sent up a mast, or told to give up, for a link whose ground hasn't all been surveyed.
pub proof fn masts_are_unknown_across_a_hole(
  survey: Survey,
  from: Site,
  to: Site,
  step: Coordinate,
  cell: Cell,
) {
  spec path = Profile { from: from.antenna.cell, to: to.antenna.cell }

  require survey.terrain.grid.has(path.from), survey.terrain.grid.has(path.to)
  require not survey.terrain.is_hole(path.from), not survey.terrain.is_hole(path.to)
  require step <= path.steps(), path.has_share(cell, step)
  require survey.terrain.grid.has(cell), survey.terrain.is_hole(cell)

  claim if advise(survey, from, to) returns advice {
    advice.from_mast is :unknown and advice.to_mast is :unknown
  }

  if Link(survey.terrain, from.antenna, to.antenna, survey.radio.frequency) returns direct {
    link.no_link_is_open_across_a_hole(direct, survey.radio.required, step, cell)
  }
}
