// How tall an antenna would make a link clear.
import parallel
import ./link { Antenna, Link }
import ./site { Site }
import ./survey { Hop, Survey }
import ./terrain { Height }

// A height in whole tenths of a meter, up to the limit for an antenna.
pub type Tenths = Int where 0 <= it <= tallest
const tallest = 1_000_000

// Dividing gives the same float as reading the height's decimals. Multiplying by 0.1 wouldn't.
pub fn to_meters(tenths: Tenths) -> Height { F64(tenths) / 10.0 }

// Each height makes the link clear while the other end keeps its own. It's none if no height does,
// which is always so across a hole.
pub data Advice { from: Site, to: Site, from_height: Tenths?, to_height: Tenths? }

// Returns advice for each hop that's blocked or partially obstructed, in order.
pub fn advise_all(area: Survey, hops: [Hop]) -> List<Advice> {
  obstructed = hops.filter(hop => hop.class is :blocked | :partial)
  parallel.map(obstructed, hop => advise(area, hop.from, hop.to))
}

fn advise(area: Survey, from: Site, to: Site) -> Advice {
  (start, end) = (from.antenna, to.antenna)
  Advice {
    from,
    to,
    from_height: least_height(height => is_clear(area, Antenna { ..start, height }, end)),
    to_height: least_height(height => is_clear(area, start, Antenna { ..end, height })),
  }
}

// Heights are tried by the table's own test, since a formula for them could round the other way.
fn is_clear(area: Survey, from: Antenna, to: Antenna) -> Bool {
  Link(area.terrain, from, to, area.radio.frequency).class(area.radio.required) == :clear
}

// Raising an antenna lifts the sight line all along the path, and leaves the zone's radius alone.
// So every height above one that's enough is enough too, and the search can halve its range.
fn least_height(is_enough: pure fn(Height) -> Bool) -> Tenths? {
  if not is_enough(to_meters(tallest)) { return none }

  var too_low = -1, enough = tallest
  while enough - too_low > 1 {
    middle = (too_low + enough) / 2
    if is_enough(to_meters(middle)) { enough = middle } else { too_low = middle }
  }

  enough
}
