// The command line's eight settings for generated hills, with their defaults.
import cli
import ./grid { Grid, Side }
import ./terrain { Height, Landscape, Length, Percent, Terrain }

// The comments beside the fields are their lines in --help. A field has no default of its own,
// since a setting that's given has to be refused with an elevation file, whatever its value.
pub data Settings {
  width: Side?,            // the map's size from west to east (640 by default)
  height: Side?,           // the map's size from north to south (480 by default)
  cell_size: Length?,      // the side of a cell (30 by default)
  seed: u64?,              // chooses the terrain (1 by default)
  relief: Height?,         // the most that the ground can rise (500 by default)
  ridge_spacing: Length?,  // about how far apart the ridges are (8000 by default)
  ridges: Percent?,        // from 0 for round hills to 100 for sharp ridges (70 by default)
  roughness: Percent?,     // from 0 for smooth ground to 100 for crags (50 by default)
}

pub Settings is cli.Cli {
  width as "--width CELLS",
  height as "--height CELLS",
  cell_size as "--cell-size METERS",
  relief as "--relief METERS",
  ridge_spacing as "--ridge-spacing METERS",
  ridges as "--ridges PERCENT",
  roughness as "--roughness PERCENT"
}

const default_grid = Grid { width: 640, height: 480 }
const default_cell_size: Length = 30.0

const default_landscape = Landscape {
  seed: 1,
  relief: 500.0,
  ridge_spacing: 8000.0,
  ridges: 70.0,
  roughness: 50.0,
}

// Returns the first of the options that was given, in the order of --help.
pub fn Settings.first_given(self) -> Str? {
  if @width is not none { return "--width" }
  if @height is not none { return "--height" }
  if @cell_size is not none { return "--cell-size" }
  if @seed is not none { return "--seed" }
  if @relief is not none { return "--relief" }
  if @ridge_spacing is not none { return "--ridge-spacing" }
  if @ridges is not none { return "--ridges" }
  if @roughness is not none { return "--roughness" }
  none
}

pub fn Settings.grid(self) -> Grid {
  Grid { width: @width else default_grid.width, height: @height else default_grid.height }
}

pub fn Settings.generate(self) -> Terrain {
  landscape = Landscape {
    seed: @seed else default_landscape.seed,
    relief: @relief else default_landscape.relief,
    ridge_spacing: @ridge_spacing else default_landscape.ridge_spacing,
    ridges: @ridges else default_landscape.ridges,
    roughness: @roughness else default_landscape.roughness,
  }

  terrain.generate(landscape, @grid(), @cell_size else default_cell_size)
}
