// A terrain with sites on it, and the links between them.
import ./coverage { Coverage }
import ./grid { Cell }
import ./link { Antenna, Class, Link, Point, Radio }
import ./site { Site }
import ./terrain { Height, Percent, Terrain }

// `receiver_height` is for the map. A receiver station has a height of its own.
pub data Survey { terrain: Terrain, radio: Radio, sites: List<Site>, receiver_height: Height }

pub data Hop { from: Site, to: Site, length: F64, class: Class, worst: Point? }

pub fn Survey.hop(self, from: Site, to: Site) -> Hop {
  claim identical(result.from, from) and identical(result.to, to)
  claim if Link(@terrain, from.antenna, to.antenna, @radio.frequency) returns path {
    result.class == path.class(@radio.required)
      and identical(result.worst, path.worst_point())
      and identical(result.length, path.length)
  }

  path = Link(@terrain, from.antenna, to.antenna, @radio.frequency)
  Hop {
    from,
    to,
    length: path.length,
    class: path.class(@radio.required),
    worst: path.worst_point(),
  }
}

spec fn has_hop(hops: [Hop], from: Site, to: Site) -> Bool {
  any hop in hops { identical(hop.from, from) and identical(hop.to, to) }
}

// Returns a hop for each pair of sites. A link is the same from either end, so it's listed once.
pub fn Survey.hops(self) -> List<Hop> {
  claim 2 * result.size == @sites.size * (@sites.size - 1)
  claim every first in 0..@sites.size {
    every second in first + 1..@sites.size { has_hop(result, @sites[first], @sites[second]) }
  }

  claim every hop in result { identical(hop, @hop(hop.from, hop.to)) }

  var hops = List<Hop>()
  for index, from in @sites {
    // Each earlier site has been paired with all those after it.
    invariant 2 * hops.size == index * (2 * @sites.size - index - 1)

    for other in index + 1..@sites.size { hops.push(@hop(from, @sites[other])) }
  }

  hops
}

// Returns the class of a link from a site to the map's receiver in this cell. This is for claims,
// so it shares no code with the map but the link's own.
fn Survey.class_from(self, site: Site, cell: Cell) -> Class {
  receiver = Antenna { cell, height: @receiver_height }
  Link(@terrain, site.antenna, receiver, @radio.frequency).class(@radio.required)
}

pub fn Survey.coverage(self) -> Coverage {
  claim result.grid == @terrain.grid

  // A hole's own cell is unknown, even with no transmitter.
  claim every index, shown in result.classes {
    if @terrain.is_hole(result.grid.cell_at(index)) { shown == :unknown }
  }

  // No transmitter gives any other cell a better class than the map shows.
  claim every index, shown in result.classes {
    @terrain.is_hole(result.grid.cell_at(index)) or every site in @sites {
      if site.role == :transmitter and @class_from(site, result.grid.cell_at(index)) returns class {
        class.rank <= shown.rank
      }
    }
  }

  // The map shows no coverage that a transmitter doesn't give.
  claim every index, shown in result.classes {
    @terrain.is_hole(result.grid.cell_at(index)) or shown == :blocked or any site in @sites {
      site.role == :transmitter and @class_from(site, result.grid.cell_at(index)) == shown
    }
  }

  transmitters = @sites.filter(site => site.role == :transmitter).map(site => site.antenna)
  Coverage(@terrain, @radio, transmitters, @receiver_height)
}

// A volunteer whose station the table says is reached never finds a worse color on its cell.
pub proof fn the_map_agrees_with_the_table(survey: Survey, transmitter: Size, station: Site) {
  require transmitter < survey.sites.size, survey.sites[transmitter].role == :transmitter
  require identical(station.antenna.height, survey.receiver_height)

  claim if survey.coverage() returns map
      and survey.hop(survey.sites[transmitter], station) returns hop {
    map.class(station.antenna.cell).rank >= hop.class.rank
  }
}

pub proof fn asking_for_less_never_worsens_a_cell(strict: Survey, lower: Percent, index: Size) {
  require every site in strict.sites { strict.terrain.grid.has(site.antenna.cell) }
  require lower <= strict.radio.required, index < strict.terrain.grid.cell_count()

  spec lenient = Survey { ..strict, radio: Radio { ..strict.radio, required: lower } }
  claim if strict.coverage() returns strict_map and lenient.coverage() returns lenient_map {
    lenient_map.classes[index].rank >= strict_map.classes[index].rank
  }
}
