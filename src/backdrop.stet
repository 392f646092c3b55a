// Colors each cell by its coverage class, and lights it by its slope.
import shading { Rgb, Vec3, saturate, srgb, vec3 }
import ./coverage { Coverage }
import ./grid { Cell, Coordinate }
import ./image { Image }
import ./link { Class }
import ./terrain { Terrain }

const clear_color = srgb(0x35d0a0)
const partial_color = srgb(0xffc933)
const unknown_color = srgb(0xa040e0)
const valley_color = srgb(0x9097a8)
const summit_color = srgb(0xf4f1ec)

// How much of a covered cell's color is its class's. The rest is the ground's.
const tint: F32 = 0.85

// The light is from the north-west, as on most maps. From the south, ridges look like valleys.
const toward_sun = vec3(-0.5, -0.5, 0.7071)
const ambient_light: F32 = 0.2

// Real slopes are too gentle to show well.
const slope_exaggeration = 3.0

pub fn draw(terrain: Terrain, coverage: Coverage) -> Image {
  base = terrain.base_level()
  rise = terrain.height(terrain.summit()) - base
  Image(terrain.grid, cell => {
    if terrain.is_hole(cell) { return tinted(valley_color, :unknown) * light_on(0.0, 0.0) }
    level = if rise > 0.0 { F32((terrain.height(cell) - base) / rise) } else { F32(0.0) }
    ground = valley_color.mix(summit_color, level * level)
    tinted(ground, coverage.class(cell)) * hillshade(terrain, cell)
  })
}

fn tinted(ground: Rgb, class: Class) -> Rgb {
  match class {
    :clear => ground.mix(clear_color, tint)
    :partial => ground.mix(partial_color, tint)
    :unknown => ground.mix(unknown_color, tint)
    :blocked => ground
  }
}

// Returns the light that falls on a cell, up to 1 on a slope that faces the sun.
fn hillshade(terrain: Terrain, cell: Cell) -> F32 {
  (west, east) = (neighbor(terrain, cell, -1, 0), neighbor(terrain, cell, 1, 0))
  (north, south) = (neighbor(terrain, cell, 0, -1), neighbor(terrain, cell, 0, 1))
  light_on(slope(terrain, west, east), slope(terrain, north, south))
}

// At the map's edge or beside a hole, a cell stands in for its missing neighbor.
fn neighbor(terrain: Terrain, cell: Cell, east: Int, south: Int) -> Cell {
  x = Coordinate.of(cell.x + east) else return cell
  y = Coordinate.of(cell.y + south) else return cell
  next = Cell { x, y }
  if terrain.grid.has(next) and not terrain.is_hole(next) { next } else { cell }
}

fn light_on(rise_east: F32, rise_south: F32) -> F32 {
  normal = vec3(-rise_east, -rise_south, 1.0)
  facing = saturate(normal.dot(toward_sun) / normal.length())
  shading.mix(ambient_light, 1.0, facing * facing)
}

// `to` is east or south of `from`, or the same cell if it has no neighbor on either side.
fn slope(terrain: Terrain, from: Cell, to: Cell) -> F32 {
  if from == to { return 0.0 }
  run = F64(to.x - from.x + to.y - from.y) * terrain.cell_size
  F32((terrain.height(to) - terrain.height(from)) / run * slope_exaggeration)
}
