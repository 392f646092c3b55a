// Draws the links and the numbered sites over the map.
import ./grid { Cell, Grid }
import ./image { Image, Pixel }
import ./profile { Profile }
import ./site { Site }
import ./survey { Hop }

const ink = Pixel { red: 20, green: 24, blue: 36 }
const paper = Pixel { red: 255, green: 255, blue: 255 }
const warning = Pixel { red: 214, green: 24, blue: 40 }

// In pixels.
const dash_length = 6
const outline_width = 1
const number_distance = 9  // From a site's cell to the near edge of its number.
const number_spacing = 3   // Around a number. With less, two numbers would read as one.

// The sides of its site where a number may go, best first, as steps to the east and the south.
const number_sides = [(1, 0), (-1, 0), (0, 1), (0, -1), (1, 1), (1, -1), (-1, 1), (-1, -1)]

// A shape is a list of rows, with # for each pixel that's drawn.
const tower: List<Text> = [
  "....#....",
  "....#....",
  "...###...",
  "...###...",
  "..#####..",
  "..#####..",
  ".#######.",
  ".#######.",
  "#########",
]

const dot: List<Text> = [".###.", "#####", "#####", "#####", ".###."]

const cross: List<Text> = [
  "##...##", "###.###", ".#####.", "..###..", ".#####.", "###.###", "##...##",
]

// The digits from 0 to 9, each with a blank column after it.
const digit_width = 6

const digits: List<Text> = [
  ".###....#....###..####.....#..#####...##..#####..###...###..",
  "#...#..##...#...#.....#...##..#......#........#.#...#.#...#.",
  "#...#...#.......#.....#..#.#..####..#........#..#...#.#...#.",
  "#...#...#......#...###..#..#......#.####....#....###...####.",
  "#...#...#.....#.......#.#####.....#.#...#..#....#...#.....#.",
  "#...#...#....#........#....#..#...#.#...#..#....#...#....#..",
  ".###...###..#####.####.....#...###...###...#.....###...##...",
]

// Where a shape is drawn, without its outline.
data Rectangle { left: Int, top: Int, width: Int, height: Int }

fn Rectangle.around(shape: [Text], x: Int, y: Int) -> Rectangle {
  (width, height) = (shape[0].size, shape.size)
  Rectangle { left: x - width / 2, top: y - height / 2, width, height }
}

// Returns how many pixels lie between the two, across or down, whichever is more. It's negative if
// they overlap.
fn Rectangle.gap_to(self, other: Rectangle) -> Int {
  across = max(other.left - (@left + @width), @left - (other.left + other.width))
  down = max(other.top - (@top + @height), @top - (other.top + other.height))
  max(across, down)
}

// Returns true if a number here would be too close to any of the others.
fn Rectangle.crowds(self, others: [Rectangle]) -> Bool {
  others.any(other => @gap_to(other) < number_spacing)
}

// Returns true if a number here would cover any red in a cross's square, which the two can share
// without that. A cross's outline fills the rest of its square, so no dash shows there.
fn Rectangle.hides_cross(self, number: [Text], square: Rectangle, image: Image) -> Bool {
  // Most crosses are beyond the reach of the number's outline, so their pixels needn't be read.
  if @gap_to(square) >= outline_width { return false }

  for y in max(square.top, 0)..min(square.top + square.height, image.grid.height) {
    for x in max(square.left, 0)..min(square.left + square.width, image.grid.width) {
      if image.pixel(Cell { x, y }) == warning and @covers(number, x, y) { return true }
    }
  }

  false
}

// Returns true if the shape or its outline, drawn here, would cover this pixel.
fn Rectangle.covers(self, shape: [Text], x: Int, y: Int) -> Bool {
  for down in -outline_width..=outline_width {
    for across in -outline_width..=outline_width {
      if shape.get(y + down - @top)?.get(x + across - @left) == '#' { return true }
    }
  }

  false
}

// Returns true if a number here is as near to a site in another cell as it is to its own.
fn Rectangle.is_ambiguous(self, home: Cell, sites: [Site]) -> Bool {
  sites.any(other => {
    other.antenna.cell != home and @squared_distance(other.antenna.cell) <= @squared_distance(home)
  })
}

fn Rectangle.squared_distance(self, cell: Cell) -> Int {
  (@left + @width / 2 - cell.x).pow(2) + (@top + @height / 2 - cell.y).pow(2)
}

// Each layer is drawn over the ones before it. Blocked links aren't drawn. They're most of the
// pairs in hill country, and would bury the others. Nor are unknown ones.
pub fn draw(edit image: Image, sites: [Site], hops: [Hop]) {
  draw_clear_links(edit image, hops)
  draw_dashes(edit image, hops)
  crosses = draw_crosses(edit image, hops)
  site_marks = draw_sites(edit image, sites)
  draw_numbers(edit image, sites, site_marks, crosses)
}

fn draw_clear_links(edit image: Image, hops: [Hop]) {
  for hop in hops {
    if hop.class == :clear { draw_line(edit image, hop, 0, _ => paper) }
  }
}

fn draw_dashes(edit image: Image, hops: [Hop]) {
  for hop in hops {
    if hop.class == :partial { draw_line(edit image, hop, 1, dash_color) }
  }
}

fn dash_color(step: Int) -> Pixel {
  if step / dash_length % 2 == 0 { warning } else { paper }
}

// Marks the worst point of each partially obstructed link, and returns the crosses' squares.
fn draw_crosses(edit image: Image, hops: [Hop]) -> List<Rectangle> {
  var crosses = List<Rectangle>()
  for hop in hops {
    if hop.class == :partial and hop.worst is some(worst) {
      square = Rectangle.around(cross, worst.cell.x, worst.cell.y)
      stamp(edit image, cross, square, warning, paper)
      crosses.push(square)
    }
  }

  crosses
}

// Returns where each site's mark is.
fn draw_sites(edit image: Image, sites: [Site]) -> List<Rectangle> {
  var site_marks = List<Rectangle>()
  for site in sites {
    shape = match site.role {
      :transmitter => tower
      :receiver => dot
    }

    place = Rectangle.around(shape, site.antenna.cell.x, site.antenna.cell.y)
    stamp(edit image, shape, place, paper, ink)
    site_marks.push(place)
  }

  site_marks
}

// A place is free if it doesn't crowd a site's mark or an earlier number. With no free place, the
// number is left off, since it would hide one of those.
fn draw_numbers(edit image: Image, sites: [Site], site_marks: [Rectangle], crosses: [Rectangle]) {
  var taken = copy site_marks
  for index, site in sites {
    number = number_shape(index + 1)
    home = site.antenna.cell
    free = number_places(number, home, image.grid).filter(place => not place.crowds(taken))
    best = choose_place(free, number, home, sites, crosses, image) else continue
    stamp(edit image, number, best, paper, ink)
    taken.push(best)
  }
}

// A number goes nearer to its own site than to any other, and there it hides no cross, if a free
// place allows both. Failing that, it's at least nearest to its site. Failing that, any free place
// will do, and what it hides isn't weighed, since the rule only covers the nearest places.
fn choose_place(
  free: [Rectangle],
  number: [Text],
  home: Cell,
  sites: [Site],
  crosses: [Rectangle],
  image: Image,
) -> Rectangle? {
  nearest = free.filter(place => not place.is_ambiguous(home, sites))
  harmless = nearest.filter(place => {
    not crosses.any(square => place.hides_cross(number, square, image))
  })

  roomiest(harmless, crosses) else roomiest(nearest, crosses) else roomiest(free, crosses)
}

// Returns the first place that keeps its distance from every cross, or else just the first.
fn roomiest(places: [Rectangle], crosses: [Rectangle]) -> Rectangle? {
  places.first_where(place => not place.crowds(crosses)) else places.first()
}

fn draw_line(edit image: Image, hop: Hop, spread: Int, color_at: fn(Int) -> Pixel) {
  line = Profile { from: hop.from.antenna.cell, to: hop.to.antenna.cell }
  for step in 0..=line.steps() {
    cell = line.cell(step)
    draw_square(edit image, cell.x, cell.y, spread, color_at(step))
  }
}

// Returns the places around a site for its number, best first, each moved to lie wholly on the map.
fn number_places(shape: [Text], site: Cell, grid: Grid) -> List<Rectangle> {
  Rectangle { left, top, width, height } = Rectangle.around(shape, site.x, site.y)
  if width > grid.width or height > grid.height { return [] }
  number_sides.map(((east, south)) => {
    Rectangle {
      left: (left + east * (width / 2 + number_distance)).clamp(0, grid.width - width),
      top: (top + south * (height / 2 + number_distance)).clamp(0, grid.height - height),
      width,
      height,
    }
  })
}

fn number_shape(number: Int) -> List<Text> {
  digits.map(all_digits => {
    var row = ""
    for digit in "{number}".bytes {
      start = Int(digit - '0') * digit_width
      row.add(all_digits[start..start + digit_width])
    }

    row
  })
}

// A shape's outline makes it show on any background.
fn stamp(edit image: Image, shape: [Text], place: Rectangle, fill: Pixel, outline: Pixel) {
  for (color, spread) in [(outline, outline_width), (fill, 0)] {
    for row, line in shape {
      for column, symbol in line.bytes {
        if symbol != '#' { continue }
        draw_square(edit image, place.left + column, place.top + row, spread, color)
      }
    }
  }
}

// The square reaches `spread` pixels to each side of x and y.
fn draw_square(edit image: Image, x: Int, y: Int, spread: Int, color: Pixel) {
  for down in -spread..=spread {
    for across in -spread..=spread { image.plot(x + across, y + down, color) }
  }
}
