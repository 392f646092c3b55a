// A terrain with sites on it, and the links between them.
import ./coverage { Coverage }
import ./link { Class, Link, Point, Radio }
import ./site { Site }
import ./terrain { Height, Terrain }

// `receiver_height` is for the map. A receiver station has a height of its own.
pub data Survey { terrain: Terrain, radio: Radio, sites: List<Site>, receiver_height: Height }

pub data Hop { from: Site, to: Site, length: F64, class: Class, worst: Point? }

// Returns a hop for each pair of sites. A link is the same from either end, so it's listed once.
pub fn Survey.hops(self) -> List<Hop> {
  var hops = List<Hop>()
  for index, from in @sites {
    for to in @sites[index + 1..] {
      path = Link(@terrain, from.antenna, to.antenna, @radio.frequency)
      class = path.class(@radio.required)
      hops.push(Hop { from, to, length: path.length, class, worst: path.worst_point() })
    }
  }

  hops
}

pub fn Survey.coverage(self) -> Coverage {
  transmitters = @sites.filter(site => site.role == :transmitter).map(site => site.antenna)
  Coverage(@terrain, @radio, transmitters, @receiver_height)
}
