// How well a receiver in each cell of the map would hear the transmitters.
import parallel
import ./grid { Cell, Grid }
import ./link { Antenna, Class, Link, Radio }
import ./terrain { Height, Terrain }

// The classes are listed row by row.
pub type Coverage { pub readonly grid: Grid, pub readonly classes: List<Class> }
  claim @classes.size == @grid.cell_count()

pub fn Coverage.new(
  terrain: Terrain,
  radio: Radio,
  transmitters: [Antenna],
  receiver_height: Height,
) -> Coverage {
  claim result.grid == terrain.grid
  claim every index, class in result.classes {
    receiver = Antenna { cell: terrain.grid.cell_at(index), height: receiver_height }
    class
      == if terrain.is_hole(receiver.cell) {
        :unknown
      } else {
        best_class(terrain, radio, transmitters, receiver)
      }
  }

  grid = terrain.grid
  classes = parallel.filled_by(grid.cell_count(), index => {
    receiver = Antenna { cell: grid.cell_at(index), height: receiver_height }
    if terrain.is_hole(receiver.cell) { return Class.unknown }
    best_class(terrain, radio, transmitters, receiver)
  })

  Coverage { grid, classes }
}

pub fn Coverage.class(self, cell: Cell) -> Class { @classes[@grid.index_of(cell)] }

fn best_class(terrain: Terrain, radio: Radio, transmitters: [Antenna], receiver: Antenna) -> Class {
  claim every from in transmitters {
    link_class(terrain, radio, from, receiver).rank <= result.rank
  }

  claim result == :blocked
    or any from in transmitters { link_class(terrain, radio, from, receiver) == result }

  var best = Class.blocked
  for from in transmitters {
    class = link_class(terrain, radio, from, receiver)
    if class == :clear { return :clear }
    if class.rank > best.rank { best = class }
  }

  best
}

fn link_class(terrain: Terrain, radio: Radio, from: Antenna, to: Antenna) -> Class {
  Link(terrain, from, to, radio.frequency).class(radio.required)
}
