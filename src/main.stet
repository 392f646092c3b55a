// Reads the command line and writes the results. No other module reaches outside the program.
import cli
import io
import system
import unix { Stderr }
import ./backdrop
import ./coverage { Coverage }
import ./grid { Grid, Side }
import ./image
import ./link { Megahertz, Radio }
import ./marks
import ./report
import ./site
import ./survey { Hop, Survey }
import ./terrain { Height, Landscape, Length, Percent }

// Maps where transmitters reach over generated hills, and lists the links between the sites.
data Options {
  out: cli.File,  // where to write the map, as a PPM file
  transmitters: List<Text>,  // a transmitter: X and Y in cells from the top left, HEIGHT in meters
  receivers: List<Text>,  // a receiver station, given in the same way
  frequency: Megahertz,  // the frequency
  clearance: Percent = 60.0,  // how much of the first Fresnel zone a clear link needs
  receiver_height: Height = 10.0,  // the antenna height that the map is drawn for
  width: Side = 640,  // the map's size from west to east
  height: Side = 480,  // the map's size from north to south
  cell_size: Length = 30.0,  // the side of a cell
  seed: u64 = 1,  // chooses the terrain
  relief: Height = 500.0,  // the most that the ground can rise
  ridge_spacing: Length = 8000.0,  // about how far apart the ridges are
  ridges: Percent = 70.0,  // from 0 for round hills to 100 for sharp ridges
  roughness: Percent = 50.0,  // from 0 for smooth ground to 100 for crags
  no_marks: Bool,  // leave the sites and links off the map
}

Options is cli.Cli {
  out as "-o --out FILE",
  transmitters as "-t --transmitter NAME,X,Y,HEIGHT",
  receivers as "-r --receiver NAME,X,Y,HEIGHT",
  frequency as "-f --frequency MHZ",
  clearance as "--clearance PERCENT",
  receiver_height as "--receiver-height METERS",
  width as "--width CELLS",
  height as "--height CELLS",
  cell_size as "--cell-size METERS",
  relief as "--relief METERS",
  ridge_spacing as "--ridge-spacing METERS",
  ridges as "--ridges PERCENT",
  roughness as "--roughness PERCENT"
}

fn Options.survey(self) -> Survey {
  claim if succeeds {
    result.terrain.grid == Grid { width: @width, height: @height }
      and result.terrain.cell_size == @cell_size
      and result.radio == Radio { frequency: @frequency, required: @clearance }
      and result.receiver_height == @receiver_height
  }

  map = Grid { width: @width, height: @height }
  sites = site.parse_all(@transmitters, @receivers, map)
  landscape = Landscape {
    seed: @seed,
    relief: @relief,
    ridge_spacing: @ridge_spacing,
    ridges: @ridges,
    roughness: @roughness,
  }

  Survey {
    terrain: terrain.generate(landscape, map, @cell_size),
    radio: Radio { frequency: @frequency, required: @clearance },
    sites,
    receiver_height: @receiver_height,
  }
}

fn run(options: Options) {
  // The picture that's encoded has the size that was asked for.
  claim before image.Image.to_ppm(picture) {
    picture.grid == Grid { width: options.width, height: options.height }
  }

  // It has its marks, unless they were turned off.
  claim before image.Image.to_ppm(_) { options.no_marks or marks.draw called }
  claim if options.no_marks { marks.draw never called }

  // The table is never printed without its map.
  claim before print_report(_, _) { io.save_or_print returned _ }

  area = options.survey()
  hops = area.hops()
  coverage = area.coverage()
  var picture = backdrop.draw(area.terrain, coverage)
  if not options.no_marks { marks.draw(edit picture, area.sites, hops) }

  // This is asked first, since saving replaces a file that standard output may be going to.
  map_takes_stdout = is_standard_output(options.out.path())
  io.save_or_print(options.out.path(), add => add(picture.to_ppm()))
  print_report(report_text(area, coverage, hops), map_takes_stdout)
}

// A path that can't be examined counts as a file of its own. If it's unusable, the save says why.
fn is_standard_output(path: Path) -> Bool {
  io.is_same_file(path, "/dev/stdout") catch _ { false }
}

fn report_text(area: Survey, coverage: Coverage, hops: [Hop]) -> Text {
  var sections: List<Text> = [
    report.terrain_summary(area) + report.coverage_summary(area, coverage),
  ]
  if not area.sites.is_empty() { sections.push(report.site_table(area)) }
  if not hops.is_empty() { sections.push(report.link_table(area, hops)) }
  sections.join("\n")
}

// The report never shares a stream with the map, where it would become part of the PPM's body.
fn print_report(text: Str, map_takes_stdout: Bool) {
  if not map_takes_stdout {
    io.with_stdout(add => add(text))
  } else if Stderr.write(text) is :failed(reason) {
    fail io.Error { path: "standard error", reason }
  }
}

// Prints the message on standard error, with any control characters escaped, and returns the code.
fn report_error(exit_code: u8, message: Str) -> u8 {
  io.report(exit_code, "ridge-radio: {system.unquoted_line(message)}")
}

fn main() -> u8 {
  options = cli.read<Options>("ridge-radio") catch e { return cli.report(e) }
  run(options) catch failure {
    return match failure {
      site.InvalidSite(e) => report_error(2, "--{e.role.name} \"{e.text}\": {e.problem.message}")
      io.Error(e) => report_error(1, "can't write {e}")
    }
  }

  0
}
