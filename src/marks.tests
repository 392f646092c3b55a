import shading
import ./grid { Grid }
import ./link { Antenna, Class, Point }

const blank = Pixel { red: 0, green: 0, blue: 0 }

fn blank_image() -> Image { Image(Grid { width: 80, height: 20 }, _ => shading.black) }

fn station(x: Int, y: Int) -> Site {
  Site { name: "a", role: :receiver, antenna: Antenna { cell: Cell { x, y }, height: 10.0 } }
}

// Returns the pixels on a link's first dash, on its second, and just off the line at its worst
// point.
fn link_pixels(class: Class) -> List<Pixel> {
  worst = Point {
    cell: Cell { x: 50, y: 10 },
    distance: 1.0,
    gap: 1.0,
    zone_radius: 1.0,
    clearance: 1.0,
  }

  hop = Hop { from: station(0, 10), to: station(79, 10), length: 1.0, class, worst }
  var image = blank_image()
  draw(edit image, [], [hop])
  [(2, 10), (8, 10), (52, 12)].map(((x, y)) => image.pixel(Cell { x, y }))
}

test "only a partially obstructed link is dashed, and has a cross at its worst point" {
  expect link_pixels(:partial) == [warning, paper, warning]
  expect link_pixels(:clear) == [paper, paper, blank]
  expect link_pixels(:blocked) == [blank, blank, blank]
}

test "a site and its whole number show even in a corner" {
  site = station(each(0, 79), each(0, 19))
  var image = blank_image()
  draw(edit image, [site], [])
  expect image.pixel(site.antenna.cell) == paper

  // A quarter of the dot is 8 pixels, and the digit 1 is 10.
  pixels = List.filled_by(80 * 20, index => image.pixel(image.grid.cell_at(index)))
  expect pixels.count(pixel => pixel == paper) == 8 + 10
}

test "a number's digits are side by side" {
  expect number_shape(17).first_items(3) == ["..#...#####.", ".##.......#.", "..#......#.."]
}
