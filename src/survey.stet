// A terrain with sites on it, and the links between them.
import ./coverage { Coverage }
import ./grid { Cell }
import ./link { Antenna, Class, Link, Point, Radio }
import ./site { Site }
import ./terrain { Height, Terrain }

// `receiver_height` is for the map. A receiver station has a height of its own.
pub data Survey { terrain: Terrain, radio: Radio, sites: List<Site>, receiver_height: Height }

pub data Hop { from: Site, to: Site, length: F64, class: Class, worst: Point? }

// Returns a hop for each pair of sites. A link is the same from either end, so it's listed once.
pub fn Survey.hops(self) -> List<Hop> {
  var hops = List<Hop>()
  for index, from in @sites {
    for to in @sites[index + 1..] {
      path = Link(@terrain, from.antenna, to.antenna, @radio.frequency)
      class = path.class(@radio.required)
      hops.push(Hop { from, to, length: path.length, class, worst: path.worst_point() })
    }
  }

  hops
}

// Returns the class of a link from a site to the map's receiver in this cell. This is for claims,
// so it shares no code with the map but the link's own.
fn Survey.class_from(self, site: Site, cell: Cell) -> Class {
  receiver = Antenna { cell, height: @receiver_height }
  Link(@terrain, site.antenna, receiver, @radio.frequency).class(@radio.required)
}

pub fn Survey.coverage(self) -> Coverage {
  claim result.grid == @terrain.grid

  // No transmitter gives a cell a better class than the map shows.
  claim every index, shown in result.classes {
    every site in @sites {
      if site.role == :transmitter and @class_from(site, result.grid.cell_at(index)) returns class {
        class.rank <= shown.rank
      }
    }
  }

  // The map shows no coverage that a transmitter doesn't give.
  claim every index, shown in result.classes {
    shown == :blocked or any site in @sites {
      site.role == :transmitter and @class_from(site, result.grid.cell_at(index)) == shown
    }
  }

  transmitters = @sites.filter(site => site.role == :transmitter).map(site => site.antenna)
  Coverage(@terrain, @radio, transmitters, @receiver_height)
}
