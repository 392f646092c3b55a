import shading
import ./grid { Grid }
import ./link { Antenna, Class, Point }

const blank = Pixel { red: 0, green: 0, blue: 0 }

fn blank_image() -> Image { Image(Grid { width: 80, height: 20 }, _ => shading.black) }

fn station(x: Int, y: Int) -> Site {
  Site { name: "a", role: :receiver, antenna: Antenna { cell: Cell { x, y }, height: 10.0 } }
}

// Returns the pixels on a link's first dash, on its second, and just off the line at its worst
// point.
fn link_pixels(class: Class) -> List<Pixel> {
  worst = Point {
    cell: Cell { x: 50, y: 10 },
    distance: 1.0,
    gap: 1.0,
    zone_radius: 1.0,
    clearance: 1.0,
  }

  hop = Hop { from: station(0, 10), to: station(79, 10), length: 1.0, class, worst }
  var image = blank_image()
  draw(edit image, [], [hop])
  [(2, 10), (8, 10), (52, 12)].map(((x, y)) => image.pixel(Cell { x, y }))
}

test "only a partially obstructed link is dashed, and has a cross at its worst point" {
  expect link_pixels(:partial) == [warning, paper, warning]
  expect link_pixels(:clear) == [paper, paper, blank]
  expect link_pixels(:blocked) == [blank, blank, blank]
}

test "a site and its whole number show even in a corner" {
  site = station(each(0, 79), each(0, 19))
  var image = blank_image()
  draw(edit image, [site], [])
  expect image.pixel(site.antenna.cell) == paper

  // A quarter of the dot is 8 pixels, and the digit 1 is 10.
  pixels = List.filled_by(80 * 20, index => image.pixel(image.grid.cell_at(index)))
  expect pixels.count(pixel => pixel == paper) == 8 + 10
}

test "a number's digits are side by side" {
  expect number_shape(17).first_items(3) == ["..#...#####.", ".##.......#.", "..#......#.."]
}

// Returns a row of text for each row of pixels: # for white, x for red, + for ink and . for none.
fn sketch(image: Image) -> Text {
  symbols = [
    (Pixel { red: 255, green: 255, blue: 255 }, "#"),
    (Pixel { red: 214, green: 24, blue: 40 }, "x"),
    (ink, "+"),
    (blank, "."),
  ]

  var text = ""
  for y in 0..image.grid.height {
    for x in 0..image.grid.width {
      pixel = image.pixel(Cell { x, y })
      text.add(symbols.first_where(((color, _)) => color == pixel)?.1 else "?")
    }

    text.add("\n")
  }

  text
}

test "a transmitter is a triangle and a receiver a dot, numbered and joined by their links" {
  sites = [Site { ..station(5, 5), role: :transmitter }, station(47, 19), station(5, 23)]
  worst = Point {
    cell: Cell { x: 32, y: 14 },
    distance: 1.0,
    gap: 1.0,
    zone_radius: 1.0,
    clearance: 1.0,
  }

  hops = [
    Hop { from: sites[0], to: sites[1], length: 1.0, class: :partial, worst },
    Hop { from: sites[1], to: sites[2], length: 1.0, class: :clear, worst },
    Hop { from: sites[0], to: sites[2], length: 1.0, class: :blocked, worst },
  ]

  var image = Image(Grid { width: 66, height: 29 }, _ => shading.black)
  draw(edit image, sites, hops)
  expected = """
    ....+++...........................................................
    ....+#+........+++................................................
    ...++#++......++#+................................................
    ...+###+......+##+................................................
    ..++###++.....++#+................................................
    ..+#####+xx....+#+................................................
    .++#####++####.+#+................................................
    .+#######+####++#++...............................................
    ++#######++###+###+x..............................................
    +#########+.##+++++xxxx...........................................
    +++++++++++....#xxxxxx####..####.####.............................
    ..................xxxx#######xx###xx#.............................
    .....................x#######xxx#xxx#.............................
    ........................######xxxxx##.............................
    ...........................#x##xxx####............................
    ............................##xxxxx######...............+++++.....
    ............................#xxx#xxx####xxxx.+++++.....++###++....
    ............................#xx###xx####xxxx++###++....+#+++#+....
    ............................####.####..#xxxx+#####+....+++++#+....
    .............++++++.......................xx+#####+......++#++....
    ...+++++.....+####++............##########..+#####+.....++#++.....
    ..++###++....+++++#+.###########............++###++....++#++++....
    ..+#####+..###++++#+#........................+++++.....+#####+....
    ..+#####+##...+###++...................................+++++++....
    ..+#####+.....++++#+..............................................
    ..++###++....+++++#+..............................................
    ...+++++.....+####++..............................................
    .............++++++...............................................
    ..................................................................

    """
  expect sketch(image) == expected
}
