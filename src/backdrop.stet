// Colors each cell by its coverage class, and lights it by its slope.
import shading { Rgb, Vec3, saturate, srgb, vec3 }
import ./coverage { Coverage }
import ./grid { Cell }
import ./image { Image }
import ./link { Class }
import ./terrain { Terrain }

const clear_color = srgb(0x35d0a0)
const partial_color = srgb(0xffc933)
const unknown_color = srgb(0xa040e0)
const valley_color = srgb(0x9097a8)
const summit_color = srgb(0xf4f1ec)

// How much of a covered cell's color is its class's. The rest is the ground's.
const tint: F32 = 0.85

// The light is from the north-west, as on most maps. From the south, ridges look like valleys.
const toward_sun = vec3(-0.5, -0.5, 0.7071)
const ambient_light: F32 = 0.2

// Real slopes are too gentle to show well.
const slope_exaggeration = 3.0

pub fn draw(terrain: Terrain, coverage: Coverage) -> Image {
  base = terrain.base_level()
  rise = terrain.height(terrain.summit()) - base
  Image(terrain.grid, cell => {
    level = if rise > 0.0 { F32((terrain.height(cell) - base) / rise) } else { F32(0.0) }
    ground = valley_color.mix(summit_color, level * level)
    tinted(ground, coverage.class(cell)) * hillshade(terrain, cell)
  })
}

fn tinted(ground: Rgb, class: Class) -> Rgb {
  match class {
    :clear => ground.mix(clear_color, tint)
    :partial => ground.mix(partial_color, tint)
    :unknown => ground.mix(unknown_color, tint)
    :blocked => ground
  }
}

// Returns the light that falls on a cell, up to 1 on a slope that faces the sun.
fn hillshade(terrain: Terrain, cell: Cell) -> F32 {
  // At the map's edge, a cell stands in for its missing neighbor.
  west = Cell { ..cell, x: max(cell.x - 1, 0) }
  east = Cell { ..cell, x: min(cell.x + 1, terrain.grid.width - 1) }
  north = Cell { ..cell, y: max(cell.y - 1, 0) }
  south = Cell { ..cell, y: min(cell.y + 1, terrain.grid.height - 1) }
  normal = vec3(-slope(terrain, west, east), -slope(terrain, north, south), 1.0)
  facing = saturate(normal.dot(toward_sun) / normal.length())
  shading.mix(ambient_light, 1.0, facing * facing)
}

// `to` is east or south of `from`, or the same cell if the map is only one cell across.
fn slope(terrain: Terrain, from: Cell, to: Cell) -> F32 {
  if from == to { return 0.0 }
  run = F64(to.x - from.x + to.y - from.y) * terrain.cell_size
  F32((terrain.height(to) - terrain.height(from)) / run * slope_exaggeration)
}
