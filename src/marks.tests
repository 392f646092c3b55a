import shading
import ./grid { Grid }
import ./helpers { station }
import ./link { Class, Point }
import ./site { Role }

const blank = Pixel { red: 0, green: 0, blue: 0 }

// Returns a blank picture with the marks drawn on it.
fn marked(grid: Grid, sites: [Site], hops: [Hop] = []) -> Image {
  var image = Image(grid, _ => shading.black)
  draw(edit image, sites, hops)
  image
}

// The marks only use a hop's ends, its class and its worst point's cell, so the rest is made up.
fn hop_of(class: Class, from: Site, to: Site, worst_cell: Cell) -> Hop {
  worst = Point { cell: worst_cell, distance: 1.0, gap: 1.0, zone_radius: 1.0, clearance: 1.0 }
  Hop { from, to, length: 1.0, class, worst }
}

const narrow = Grid { width: 80, height: 20 }

// Returns the pixels on a link's first dash, on its second, and just off the line at its worst
// point.
fn link_pixels(class: Class) -> List<Pixel> {
  hop = hop_of(class, station(0, 10), station(79, 10), Cell { x: 50, y: 10 })
  image = marked(narrow, [], [hop])
  [(2, 10), (8, 10), (52, 12)].map(((x, y)) => image.pixel(Cell { x, y }))
}

test "only a partially obstructed link is dashed, and has a cross at its worst point" {
  expect link_pixels(:partial) == [warning, paper, warning]
  expect link_pixels(:clear) == [paper, paper, blank]
  expect link_pixels(:blocked) == [blank, blank, blank]
  expect link_pixels(:unknown) == [blank, blank, blank]
}

test "a site and its whole number show even in a corner" {
  site = station(each(0, 79), each(0, 19))
  image = marked(narrow, [site])
  expect image.pixel(site.antenna.cell) == paper

  // A quarter of the dot is 8 pixels, and the digit 1 is 10.
  pixels = List.filled_by(80 * 20, index => image.pixel(image.grid.cell_at(index)))
  expect pixels.count(pixel => pixel == paper) == 8 + 10
}

test "a number's digits are side by side" {
  expect number_shape(17).first_items(3) == ["..#...#####.", ".##.......#.", "..#......#.."]
}

// Returns a row of text for each row of pixels: # for white, x for red, + for ink and . for none.
fn sketch(image: Image) -> Text {
  symbols = [
    (Pixel { red: 255, green: 255, blue: 255 }, "#"),
    (Pixel { red: 214, green: 24, blue: 40 }, "x"),
    (ink, "+"),
    (blank, "."),
  ]

  var text = ""
  for y in 0..image.grid.height {
    for x in 0..image.grid.width {
      pixel = image.pixel(Cell { x, y })
      text.add(symbols.first_where(((color, _)) => color == pixel)?.1 else "?")
    }

    text.add("\n")
  }

  text
}

test "a transmitter is a triangle and a receiver a dot, numbered and joined by their links" {
  sites = [Site { ..station(5, 5), role: :transmitter }, station(47, 19), station(5, 23)]
  worst = Cell { x: 32, y: 14 }
  hops = [
    hop_of(:partial, sites[0], sites[1], worst),
    hop_of(:clear, sites[1], sites[2], worst),
    hop_of(:blocked, sites[0], sites[2], worst),
  ]

  image = marked(Grid { width: 66, height: 29 }, sites, hops)
  expected = """
    ....+++...........................................................
    ....+#+........+++................................................
    ...++#++......++#+................................................
    ...+###+......+##+................................................
    ..++###++.....++#+................................................
    ..+#####+xx....+#+................................................
    .++#####++####.+#+................................................
    .+#######+####++#++...............................................
    ++#######++###+###+x..............................................
    +#########+.##+++++xxxx...........................................
    +++++++++++....#xxxxxx####..####.####.............................
    ..................xxxx#######xx###xx#.............................
    .....................x#######xxx#xxx#.............................
    ........................######xxxxx##.............................
    ...........................#x##xxx####............................
    ............................##xxxxx######...............+++++.....
    ............................#xxx#xxx####xxxx.+++++.....++###++....
    ............................#xx###xx####xxxx++###++....+#+++#+....
    ............................####.####..#xxxx+#####+....+++++#+....
    .............++++++.......................xx+#####+......++#++....
    ...+++++.....+####++............##########..+#####+.....++#++.....
    ..++###++....+++++#+.###########............++###++....++#++++....
    ..+#####+..###++++#+#........................+++++.....+#####+....
    ..+#####+##...+###++...................................+++++++....
    ..+#####+.....++++#+..............................................
    ..++###++....+++++#+..............................................
    ...+++++.....+####++..............................................
    .............++++++...............................................
    ..................................................................

    """
  expect sketch(image) == expected
}

// Returns true if the shape is whole with its top left corner here, and has nothing else white
// within `margin` pixels of it.
fn shows_at(image: Image, shape: [Text], left: Int, top: Int, margin: Int) -> Bool {
  for y in max(top - margin, 0)..min(top + shape.size + margin, image.grid.height) {
    for x in max(left - margin, 0)..min(left + shape[0].size + margin, image.grid.width) {
      is_drawn = shape.get(y - top)?.get(x - left) == '#'
      if (image.pixel(Cell { x, y }) == paper) != is_drawn { return false }
    }
  }

  true
}

fn shows_mark(image: Image, site: Site) -> Bool {
  shape = if site.role == :transmitter { tower } else { dot }
  Cell { x, y } = site.antenna.cell
  shows_at(image, shape, x - shape[0].size / 2, y - shape.size / 2, 0)
}

// Returns the center of each place where the whole number can be read, apart from any other digit.
fn find_number(image: Image, number: Int) -> List<(Int, Int)> {
  shape = number_shape(number)
  var found = List<(Int, Int)>()
  for top in 0..image.grid.height - shape.size + 1 {
    for left in 0..image.grid.width - shape[0].size + 1 {
      if shows_at(image, shape, left, top, 3) {
        found.push((left + shape[0].size / 2, top + shape.size / 2))
      }
    }
  }

  found
}

const roomy = Grid { width: 80, height: 70 }

test "a site's number doesn't hide its neighbor" {
  sites = [station(42, 30), station(30, 30)]
  image = marked(roomy, sites)
  expect sites.all(site => shows_mark(image, site))
  expect find_number(image, each(1, 2)).size == 1
}

test "two antennas on one mast each have their number" {
  image = marked(roomy, [Site { ..station(30, 30), role: :transmitter }, station(30, 30)])
  expect find_number(image, each(1, 2)).size == 1
}

test "no number is left off for sites that are 24 cells apart" {
  sites = List.filled_by(12, index => station(4 + index % 4 * 24, 4 + index / 4 * 24))
  expect find_number(marked(Grid { width: 100, height: 60 }, sites), each(1..=12)).size == 1
}

type MapSide = Int where 1 <= it <= 60

// A generated place for a site.
data Pin { x: u8, y: u8, role: Role }
type Pins = List<Pin> where it.size <= 12

fn Pin.site(self, grid: Grid) -> Site {
  Site { ..station(Int(@x) % grid.width, Int(@y) % grid.height), role: @role }
}

// Returns how far apart two cells are, across or down, whichever is more.
fn cells_apart(a: Cell, b: Cell) -> Int { Profile { from: a, to: b }.steps() }

test "nothing hides a site's mark, unless another site's touches it" (
  width: MapSide,
  height: MapSide,
  pins: Pins,
) {
  grid = Grid { width, height }
  sites = pins.map(pin => pin.site(grid))
  image = marked(grid, sites)
  for one in sites {
    if sites.count(other => cells_apart(one.antenna.cell, other.antenna.cell) < 10) == 1 {
      expect shows_mark(image, one)
    }
  }
}

test "all that's drawn beside the marks is whole numbers, each by its own site" (
  width: MapSide,
  height: MapSide,
  pins: Pins,
) {
  grid = Grid { width, height }
  sites = pins.map(pin => pin.site(grid))
  image = marked(grid, sites)
  var in_numbers = 0
  for index, one in sites {
    found = find_number(image, index + 1)
    expect found.size <= 1
    for (x, y) in found {
      expect cells_apart(Cell { x, y }, one.antenna.cell) <= 15
      in_numbers += number_shape(index + 1).sum(row => row.count("#"))
    }
  }

  beside_marks = List
    .filled_by(grid.cell_count(), index => grid.cell_at(index))
    .filter(cell => sites.all(one => cells_apart(cell, one.antenna.cell) > 4))
  expect beside_marks.count(cell => image.pixel(cell) == paper) == in_numbers
}

type Shift = Int where -25 <= it <= 25

test "two sites each have a number, which is nearer to it than to the other" (
  east: Shift,
  south: Shift,
) {
  sites = [Site { ..station(40, 35), role: :transmitter }, station(40 + east, 35 + south)]
  image = marked(roomy, sites)
  for index in 0..2 {
    found = find_number(image, index + 1)
    expect found.size == 1
    (x, y) = found[0]
    distances = sites.map(one => F64(one.antenna.cell.x - x).hypot(F64(one.antenna.cell.y - y)))
    expect distances[index] < distances[1 - index] or (east == 0 and south == 0)
  }
}

test "a number doesn't hide a worst point near its site" (east: Shift, south: Shift) {
  (home, far) = (station(40, 35), station(79, 69))
  cell = Cell { x: 40 + east, y: 35 + south }
  hop = hop_of(:partial, home, far, cell)
  (bare, numbered) = (marked(roomy, [], [hop]), marked(roomy, [home], [hop]))
  for y in cell.y - 3..=cell.y + 3 {
    for x in cell.x - 3..=cell.x + 3 {
      at = Cell { x, y }
      if cells_apart(at, home.antenna.cell) > 3 { expect numbered.pixel(at) == bare.pixel(at) }
    }
  }
}

type Nudge = Int where -8 <= it <= 8
data Offset { east: Nudge, south: Nudge }

const crowded = Grid { width: 44, height: 40 }

// Returns a link from `end` to itself, so that it has one dash there, and its cross at x and y.
fn crossed_hop(end: Site, x: Int, y: Int) -> Hop {
  cell = Cell { x: x.clamp(0, crowded.width - 1), y: y.clamp(0, crowded.height - 1) }
  hop_of(:partial, end, end, cell)
}

// Returns the pixels that drawing a number here would change.
fn changed_by(image: Image, shape: [Text], place: Rectangle) -> List<Cell> {
  var after = copy image
  stamp(edit after, shape, place, paper, ink)
  List
    .filled_by(image.grid.cell_count(), index => image.grid.cell_at(index))
    .filter(cell => after.pixel(cell) != image.pixel(cell))
}

// What's hidden is found by drawing, and not from the shapes.
test "a number hides no cross if any place is free, nearest to its site, and hides none" (
  pin: Pin,
  neighbor: Pin?,
  offsets: [Offset; 8],
) {
  // Sites that are off the picture come first, so that the numbers may have two digits.
  away = station(500, 500)
  first = each(0, 9)
  var sites = List.filled(first, away) + [pin.site(crowded)]
  if neighbor is some(other) { sites.push(other.site(crowded)) }

  // There's a cross on or near each of one number's places. A dash is red too, but may be covered.
  var hops = List<Hop>(), dashed = List<Hop>()
  for index, place in number_places(number_shape(first + 1), sites[first].antenna.cell, crowded) {
    (x, y) = (place.left + place.width / 2, place.top + place.height / 2)
    Offset { east, south } = offsets[index]
    hops.push(crossed_hop(away, x + east, y + south))
    dashed.push(crossed_hop(station(x, y), x + east, y + south))
  }

  (crosses, image) = (marked(crowded, [], hops), marked(crowded, sites, dashed))
  var taken = sites.map(one => {
    Rectangle.around(
      if one.role == :transmitter { tower } else { dot },
      one.antenna.cell.x,
      one.antenna.cell.y,
    )
  })

  for index, one in sites {
    (shape, home) = (number_shape(index + 1), one.antenna.cell)
    free = number_places(shape, home, crowded).filter(place => not place.crowds(taken))
    harmless = free.filter(place => {
      changed_by(crosses, shape, place).all(cell => crosses.pixel(cell) != warning)
    })

    drawn = free.first_where(place => changed_by(image, shape, place).is_empty())
    expect (drawn is none) == free.is_empty()
    if drawn is some(place) {
      if harmless.any(other => not other.is_ambiguous(home, sites)) {
        expect harmless.has(place) and not place.is_ambiguous(home, sites)
      }

      taken.push(place)
    }
  }
}
