// Reads the command line and writes the results. No other module reaches outside the program.
import cli
import io
import system
import unix { Stderr }
import ./backdrop
import ./elevations { Elevations }
import ./grid { Grid }
import ./hills
import ./image
import ./link { Megahertz, Radio }
import ./marks
import ./masts { Advice }
import ./report
import ./site { Site }
import ./survey { Survey }
import ./terrain { Height, Percent, Terrain }

// Maps where transmitters reach over real or generated hills, and lists the links between sites.
data Options {
  out: cli.File,  // where to write the map, as a PPM file
  transmitters: List<Text>,  // a transmitter: X and Y in cells from the top left, HEIGHT in meters
  receivers: List<Text>,  // a receiver station, given in the same way
  frequency: Megahertz,  // the frequency
  clearance: Percent = 60.0,  // how much of the first Fresnel zone a clear link needs
  receiver_height: Height = 10.0,  // the antenna height that the map is drawn for

  // an ESRI ASCII grid, in place of the next eight options. A site's X,Y may then be in its
  // coordinates, as in 500350E,4100050N
  elevations: cli.File?,
  hills: hills.Settings,
  no_marks: Bool,  // leave the sites and links off the map
  masts: Bool,     // list the antenna heights that would make each obstructed link clear
}

Options is cli.Cli {
  out as "-o --out FILE",
  transmitters as "-t --transmitter NAME,X,Y,HEIGHT",
  receivers as "-r --receiver NAME,X,Y,HEIGHT",
  frequency as "-f --frequency MHZ",
  clearance as "--clearance PERCENT",
  receiver_height as "--receiver-height METERS",
  elevations as "--elevations FILE"
}

// Why a run can't use its elevation file.
data Unreadable { cause: io.Error }
data Refusal { message: Text }

fn read_elevations(file: cli.File, out: cli.File) -> Elevations {
  bytes = io.read(file.path()) catch cause { fail Unreadable { cause } }
  if io.is_same_file(out.path(), file.path()) {
    fail Refusal { message: "the map would overwrite the elevation file \"{file.text()}\"" }
  }

  // A terminal can be both read and written, but a file would have the report added to it.
  if is_standard_output(file.path()) and io.stat(file.path())?.kind == :file {
    fail Refusal { message: "the report would go into the elevation file \"{file.text()}\"" }
  }

  elevations.parse(bytes) catch e {
    fail Refusal { message: "\"{file.text()}\", line {e.line}: {e.problem}" }
  }
}

fn Options.survey(self) -> Survey {
  claim if succeeds {
    result.radio == Radio { frequency: @frequency, required: @clearance }
      and result.receiver_height == @receiver_height
  }

  claim if succeeds and @elevations is none {
    result.terrain.grid == Grid { width: @hills.width else 640, height: @hills.height else 480 }
      and result.terrain.cell_size == (@hills.cell_size else 30.0)
  }

  (ground, sites) = match @elevations {
    some(file) => @file_and_sites(file)
    none => @hills_and_sites()
  }

  radio = Radio { frequency: @frequency, required: @clearance }
  Survey { terrain: ground, radio, sites, receiver_height: @receiver_height }
}

fn Options.file_and_sites(self, file: cli.File) -> (Terrain, List<Site>) {
  if @hills.first_given() is some(option) {
    fail Refusal { message: "{option} is for generated hills, and can't go with --elevations" }
  }

  ground = read_elevations(file, @out)
  sites = site.parse_all(@transmitters, @receivers, :file(ground))
  (take ground.terrain, sites)
}

// The sites are read first, so that a bad one is refused before the hills are made.
fn Options.hills_and_sites(self) -> (Terrain, List<Site>) {
  sites = site.parse_all(@transmitters, @receivers, :hills(@hills.grid()))
  (@hills.generate(), sites)
}

fn run(options: Options) {
  // The picture that's encoded has the size that was asked for.
  claim before image.Image.to_ppm(picture) {
    if options.elevations is none {
      picture.grid
        == Grid { width: options.hills.width else 640, height: options.hills.height else 480 }
    } else {
      any elevations.parse(_) returned ground { picture.grid == ground.terrain.grid }
    }
  }

  // It has its marks, unless they were turned off.
  claim before image.Image.to_ppm(_) { options.no_marks or marks.draw called }
  claim if options.no_marks { marks.draw never called }

  // With an elevation file, the map is only saved once its path is known to lead somewhere else.
  claim before io.save_or_print(saved, _) {
    if options.elevations is some(file) {
      any io.is_same_file(first, second) returned false {
        identical(saved, some(first)) and identical(second, file.path())
      }
    }
  }

  // The table is never printed without its map.
  claim before print_report(_, _) { io.save_or_print returned _ }

  // Masts are only looked for if they were asked for, and once the map has been written.
  claim before masts.advise_all(_, _) { options.masts and io.save_or_print returned _ }

  survey = options.survey()
  hops = survey.hops()
  coverage = survey.coverage()
  var picture = backdrop.draw(survey.terrain, coverage)
  if not options.no_marks { marks.draw(edit picture, survey.sites, hops) }

  // This is asked first, since saving replaces a file that standard output may be going to.
  map_takes_stdout = is_standard_output(options.out.path())
  io.save_or_print(options.out.path(), add => add(picture.to_ppm()))
  advice: List<Advice> = if options.masts { masts.advise_all(survey, hops) } else { [] }
  print_report(report.full_text(survey, coverage, hops, advice), map_takes_stdout)
}

// A path that can't be examined counts as a file of its own. If it's unusable, the save says why.
fn is_standard_output(path: Path) -> Bool {
  io.is_same_file(path, "/dev/stdout") catch _ { false }
}

// The report never shares a stream with the map, where it would become part of the PPM's body.
fn print_report(text: Str, map_takes_stdout: Bool) {
  if not map_takes_stdout {
    io.with_stdout(add => add(text))
  } else if Stderr.write(text) is :failed(reason) {
    fail io.Error { path: "standard error", reason }
  }
}

// Prints the message on standard error, with any control characters escaped, and returns the code.
fn report_error(exit_code: u8, message: Str) -> u8 {
  io.report(exit_code, "ridge-radio: {system.unquoted_line(message)}")
}

fn main() -> u8 {
  options = cli.read<Options>("ridge-radio", reject_repeats: true) catch e { return cli.report(e) }
  run(options) catch failure {
    return match failure {
      site.InvalidSite(e) => report_error(2, "--{e.role.name} \"{e.text}\": {e.problem.message}")
      Refusal(e) => report_error(2, e.message)
      Unreadable(e) => report_error(1, "can't read {e.cause}")
      io.Error(e) => report_error(1, "can't write {e}")
    }
  }

  0
}
