// The named transmitters and receiver stations, as the user gives them.
import ./elevations { Elevations }
import ./frame { Meters }
import ./grid { Cell, Coordinate, Grid }
import ./link { Antenna }
import ./terrain { Height }

pub type Role = transmitter | receiver
pub data Site { name: Text, role: Role, antenna: Antenna }

pub table Problem | message: Str {
  bad_form        | "expected NAME,X,Y,HEIGHT"
  bad_cell        | "X and Y have to be whole numbers of cells"
  off_map         | "X has to be from 0 to the width less 1, and Y from 0 to the height less 1"
  bad_point       | "coordinates need a number that ends in E, and then one that ends in N"
  point_off_map   | "that point is off the elevation file's map"
  no_file         | "coordinates in E and N need --elevations"
  on_hole         | "the elevation file has no height for that cell"
  bad_height      | "the antenna's height has to be from 0 to 100,000 meters"
  name_taken      | "another site has that name"
}

pub data InvalidSite { role: Role, text: Text, problem: Problem }

// What the sites stand on. Generated hills have no holes or coordinates, so their grid is enough,
// and a site can be read before they're made.
pub type Basemap = hills(Grid) | file(read Elevations)

fn Basemap.grid(self) -> Grid {
  match self {
    :hills(grid) => grid
    :file(file) => file.terrain.grid
  }
}

// Reads sites such as "Bald Knob,120,45,30", or with a file, "School,500350E,4100050N,8". The
// transmitters come first in the result.
pub fn parse_all(transmitters: [Text], receivers: [Text], map: Basemap) -> List<Site> {
  claim if succeeds { result.size == transmitters.size + receivers.size }
  claim if succeeds {
    every index, site in result { (site.role == :transmitter) == (index < transmitters.size) }
  }

  claim if succeeds and map is :hills(grid) {
    every site in result { grid.has(site.antenna.cell) }
  }

  claim if succeeds and map is :file(file) {
    every site in result { file.terrain.grid.has(site.antenna.cell) }
  }

  claim if succeeds and map is :file(file) {
    every site in result { not file.terrain.is_hole(site.antenna.cell) }
  }

  claim if succeeds {
    every second in 0..result.size {
      every first in 0..second { result[first].name != result[second].name }
    }
  }

  var sites = List<Site>()
  for text in transmitters { add(edit sites, text, :transmitter, map) }
  for text in receivers { add(edit sites, text, :receiver, map) }
  sites
}

fn add(edit sites: List<Site>, text: Str, role: Role, map: Basemap) {
  site = parse(text, role, map) catch problem { fail InvalidSite { role, text, problem } }
  if sites.any(other => other.name == site.name) {
    fail InvalidSite { role, text, problem: :name_taken }
  }

  sites.push(site)
}

fn parse(text: Str, role: Role, map: Basemap) -> Site {
  claim if succeeds { map.grid().has(result.antenna.cell) }

  fields = text.split(',').map(field => field.trim())
  [name, x, y, height] = fields else fail Problem.bad_form
  if name.is_empty() { fail Problem.bad_form }

  is_point = [x, y].any(field => field.ends_with("E") or field.ends_with("N"))
  cell = if is_point { parse_point(x, y, map) } else { parse_cell(x, y, map.grid()) }
  if map is :file(file) and file.terrain.is_hole(cell) { fail Problem.on_hole }

  meters = height.to_float() else fail Problem.bad_height
  antenna = Antenna { cell, height: Height.of(meters) else fail Problem.bad_height }
  Site { name, role, antenna }
}

fn parse_point(x: Str, y: Str, map: Basemap) -> Cell {
  :file(file) = map else fail Problem.no_file
  east = parse_meters(x, "E") else fail Problem.bad_point
  north = parse_meters(y, "N") else fail Problem.bad_point
  file.frame.cell_at(file.terrain.grid, east, north) else fail Problem.point_off_map
}

fn parse_meters(text: Str, suffix: Str) -> Meters? { Meters.read(try text.strip_suffix(suffix)) }

fn parse_cell(x: Str, y: Str, grid: Grid) -> Cell {
  cell = Cell { x: parse_coordinate(x), y: parse_coordinate(y) }
  if not grid.has(cell) { fail Problem.off_map }
  cell
}

fn parse_coordinate(text: Str) -> Coordinate {
  number = text.to_int() else fail Problem.bad_cell
  Coordinate.of(number) else fail Problem.off_map
}
