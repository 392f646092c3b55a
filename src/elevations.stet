// Reads the ground from an ESRI ASCII grid, which has a header and then a height for each cell.
import decimal
import ./frame { Frame, Meters, Origin }
import ./grid { Grid, Side }
import ./terrain { Altitude, Length, Terrain }

const lowest_height = -1000.0
const highest_height = 10_000.0

const byte_order_mark = "\u{feff}"
const white_space = ascii_set(" \t\n\r\u{b}\u{c}")
const line_ends = ascii_set("\n\r")

pub data Elevations { terrain: Terrain, frame: Frame }

pub data Malformed { line: Int, problem: Text }

// A file with several mistakes is refused for the one that the earliest step finds.
pub fn parse(bytes: [u8]) -> Elevations {
  var words = Words { bytes: bytes.strip_prefix(byte_order_mark) else bytes }
  header = read_header(edit words)
  grid = header.grid()
  cell_size = header.get(:cell_size).cell_size()
  frame = header.frame()

  // `words` stays at the first height, since each step that reads the heights takes its own copy.
  ground = read_heights(words, grid, cell_size, header.no_data())
  refuse_all_holes(header, ground)
  refuse_swapped(header, grid, words)
  Elevations { terrain: ground, frame }
}

// Reads exactly one height for each cell. This and `refuse_swapped` are inline, since their loops
// are otherwise a few percent slower.
inline fn read_heights(
  take words: Words,
  grid: Grid,
  cell_size: Length,
  no_data: NoData?,
) -> Terrain {
  ground = Terrain.in_order(grid, cell_size, index => {
    word = words.next()
      else fail words.error("the file ends after {index} of its {size_text(grid)} heights")
    parse_height(word, no_data) catch problem {
      fail words.error("{quoted(word)} {problem.message}")
    }
  })

  if words.next() is some(word) {
    fail words.error("{quoted(word)} comes after the last of the {size_text(grid)} heights")
  }

  ground
}

fn refuse_all_holes(header: Header, ground: Terrain) {
  if ground.is_hole(ground.summit()) {
    fail header.get(:no_data).error("equals every height, so the file is all holes")
  }
}

// This counts on the file having the right number of heights.
inline fn refuse_swapped(header: Header, grid: Grid, heights: Words) {
  if not looks_swapped(grid, heights) { return }

  shape = "{grid.width} lines of {grid.height}"
  fail Malformed {
    line: header.get(:columns).line,
    problem: "ncols and nrows look swapped: the heights are in {shape}",
  }
}

// Rows may wrap anywhere, so a swap only shows if every line is as long as a column. A single row
// or column is often written the other way.
fn looks_swapped(grid: Grid, take heights: Words) -> Bool {
  if grid.width == grid.height or grid.width == 1 or grid.height == 1 { return false }
  for count in 1..grid.cell_count() {
    _ = heights.next()
    if heights.is_line_end_next() != (count % grid.height == 0) { return false }
  }

  true
}

fn size_text(grid: Grid) -> Text { "{grid.width} x {grid.height}" }

table BadHeight | message: Str {
  not_a_number  | "isn't a number"
  out_of_range  | "isn't a height from -1,000 to 10,000 meters"
}

// The number that marks a hole. Some tools round the largest float up as they write it, and then
// no float holds it.
type NoData = float(F64) | huge(decimal.Unbounded)

fn NoData.of(number: Str) -> NoData {
  if number.to_float() is some(value) { return :float(value) }
  :huge(decimal.Unbounded.read(number) else panic("a header has only numbers"))
}

// Returns none for a hole.
fn parse_height(word: [u8], no_data: NoData?) -> Altitude? {
  claim if succeeds and result is some(meters) { -1000.0 <= meters <= 10_000.0 }

  height = word.to_float() else {
    number = decimal.Unbounded.read(word.utf8_lossy()) else fail BadHeight.not_a_number
    if no_data is some(:huge(mark)) and number == mark { return none }
    fail BadHeight.out_of_range
  }

  if no_data is some(:float(mark)) and height == mark { return none }
  if not (lowest_height <= height <= highest_height) { fail BadHeight.out_of_range }
  height
}

// What a line of the header gives.
table Field | keys: Str {
  columns   | "ncols"
  rows      | "nrows"
  west      | "xllcorner or xllcenter"
  south     | "yllcorner or yllcenter"
  cell_size | "cellsize"
  no_data   | "NODATA_value"
}

table field_of(key: Str) -> Field? {
  "ncols"                    => :columns
  "nrows"                    => :rows
  "xllcorner" or "xllcenter" => :west
  "yllcorner" or "yllcenter" => :south
  "cellsize"                 => :cell_size
  "nodata_value"             => :no_data
  else                       => none
}

// The key is in lower case, and the number is as it was written.
data Entry { key: Text, number: Text, line: Int }

data Header { entries: Map<Field, Entry>, last_line: Int }

// The header runs up to the first word that doesn't begin with a letter.
fn read_header(edit words: Words) -> Header {
  var entries = Map<Field, Entry>()
  while words.is_letter_next() {
    line = words.next_line()
    word = line[0]
    key = word.utf8_lossy().lower_ascii()
    field = field_of(key) else fail words.error("{quoted(word)} isn't a header key or a number")
    if entries.has(field) { fail words.error("the header already has {field.keys}") }

    [_, value] = line else fail words.error("expected one number after {key}")
    number = value.utf8_lossy()
    if decimal.split(number) is none { fail words.error("{key}'s {quoted(value)} isn't a number") }
    entries[field] = Entry { key, number, line: words.line() }
  }

  Header { entries, last_line: words.line() }
}

fn Header.get(self, field: Field) -> Entry {
  @entries.get(field)
    else fail Malformed { line: @last_line, problem: "the header ends without {field.keys}" }
}

fn Header.grid(self) -> Grid {
  Grid { width: @get(:columns).side(), height: @get(:rows).side() }
}

fn Header.frame(self) -> Frame {
  Frame {
    west: @get(:west).origin(),
    south: @get(:south).origin(),
    cell_size: @get(:cell_size).meters(),
  }
}

fn Header.no_data(self) -> NoData? { @entries.get(:no_data).map(entry => NoData.of(entry.number)) }

fn Entry.error(self, problem: Str) -> Malformed {
  Malformed { line: @line, problem: "{@key} {problem}" }
}

fn Entry.side(self) -> Side {
  whole = decimal.Unbounded.read(@number)?.int()
  if whole is some(cells) and Side.of(cells) is some(side) { return side }
  fail @error("has to be a whole number from 1 to 1,000,000")
}

fn Entry.cell_size(self) -> Length {
  if @number.to_float() is some(meters) {
    if meters < 0.1 {
      fail @error("is under 0.1 meters. Degrees must be converted to meters")
    }

    if Length.of(meters) is some(length) { return length }
  }

  fail @error(terrain.length_rule)
}

fn Entry.meters(self) -> Meters { Meters.read(@number) else fail @error("is too large") }

fn Entry.origin(self) -> Origin {
  Origin { at: @meters(), is_center: @key.ends_with("center") }
}

// A file's words, in order. `end` is just past the last one that was read.
type Words { bytes: [u8], end: Size = 0 }

fn Words.next_start(self) -> Size { @bytes.skip(@end, white_space) }

fn Words.is_letter_next(self) -> Bool { @bytes.get(@next_start()) is some(b) and b.is_letter() }

fn Words.is_line_end_next(self) -> Bool {
  @bytes[@end..@next_start()].find_in(line_ends) is not none
}

fn Words.next(edit self) -> [u8]? {
  start = @next_start()
  if start == @bytes.size { return none }
  @end = start + (@bytes[start..].find_in(white_space) else @bytes.size - start)
  @bytes[start..@end]
}

// Returns the next word, and all that follow it on its line.
fn Words.next_line(edit self) -> List<[u8]> {
  var line = List<[u8]>()
  while @next() is some(word) {
    line.push(word)
    if @is_line_end_next() { break }
  }

  line
}

// Returns the line of the last word that was read. Lines are only counted when they're asked for.
fn Words.line(self) -> Int {
  var line = 1
  for at, byte in @bytes[..@end] {
    if byte == '\n' or (byte == '\r' and @bytes.get(at + 1) != '\n') { line += 1 }
  }

  line
}

fn Words.error(self, problem: Str) -> Malformed { Malformed { line: @line(), problem } }

// A word from a file of the wrong kind can be any length, so only its start is shown.
fn quoted(word: [u8]) -> Text {
  shown = word.first_items(40)
  "\"{shown.utf8_lossy()}{if shown.size < word.size { "..." } else { "" }}\""
}
