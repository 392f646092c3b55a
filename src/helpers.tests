// The ground and the sites that several modules' tests are built from.
import ./grid { Cell, Grid }
import ./link { Antenna, Megahertz }
import ./site { Site }
import ./terrain { Height, Length, Terrain }

// At this frequency the wavelength is 1 m.
pub const one_meter: Megahertz = 299.792458

// In a list of heights, this stands for a hole.
pub const nodata = -9999.0

// Takes the heights row by row.
pub fn ground_of(heights: [F64], width: Int, cell_size: Length) -> Terrain {
  Terrain.in_order(Grid { width, height: heights.size / width }, cell_size, index => {
    if heights[index] == nodata { none } else { heights[index] }
  })
}

// Returns a single row of cells.
pub fn strip(heights: [F64], cell_size: Length) -> Terrain {
  ground_of(heights, heights.size, cell_size)
}

pub fn antenna_at(x: Int, y: Int, height: Height) -> Antenna {
  Antenna { cell: Cell { x, y }, height }
}

pub fn station(x: Int, y: Int, height: Height = 10.0, name: Str = "a") -> Site {
  Site { name, role: :receiver, antenna: antenna_at(x, y, height) }
}
