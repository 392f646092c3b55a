// Draws the links and the numbered sites over the map.
import ./grid { Cell }
import ./image { Image, Pixel }
import ./profile { Profile }
import ./site { Site }
import ./survey { Hop }

const ink = Pixel { red: 20, green: 24, blue: 36 }
const paper = Pixel { red: 255, green: 255, blue: 255 }
const warning = Pixel { red: 214, green: 24, blue: 40 }

// In pixels.
const dash_length = 6

// A shape is a list of rows, with # for each pixel that's drawn.
const tower: List<Text> = [
  "....#....",
  "....#....",
  "...###...",
  "...###...",
  "..#####..",
  "..#####..",
  ".#######.",
  ".#######.",
  "#########",
]

const dot: List<Text> = [".###.", "#####", "#####", "#####", ".###."]

const cross: List<Text> = [
  "##...##", "###.###", ".#####.", "..###..", ".#####.", "###.###", "##...##",
]

// The digits from 0 to 9, each with a blank column after it.
const digit_width = 6

const digits: List<Text> = [
  ".###....#....###..####.....#..#####...##..#####..###...###..",
  "#...#..##...#...#.....#...##..#......#........#.#...#.#...#.",
  "#...#...#.......#.....#..#.#..####..#........#..#...#.#...#.",
  "#...#...#......#...###..#..#......#.####....#....###...####.",
  "#...#...#.....#.......#.#####.....#.#...#..#....#...#.....#.",
  "#...#...#....#........#....#..#...#.#...#..#....#...#....#..",
  ".###...###..#####.####.....#...###...###...#.....###...##...",
]

// Blocked links aren't drawn. They're most of the pairs in hill country, and would bury the others.
pub fn draw(edit image: Image, sites: [Site], hops: [Hop]) {
  for hop in hops {
    if hop.class == :clear { draw_line(edit image, hop, 0, _ => paper) }
  }

  for hop in hops {
    if hop.class == :partial {
      draw_line(edit image, hop, 1, step => if step / dash_length % 2 == 0 {
        warning
      } else {
        paper
      })
    }
  }

  for hop in hops {
    if hop.class == :partial and hop.worst is some(worst) {
      stamp(edit image, cross, worst.cell.x, worst.cell.y, warning, paper)
    }
  }

  for index, site in sites {
    shape = match site.role {
      :transmitter => tower
      :receiver => dot
    }

    stamp(edit image, shape, site.antenna.cell.x, site.antenna.cell.y, paper, ink)
    draw_number(edit image, index + 1, site.antenna.cell)
  }
}

fn draw_line(edit image: Image, hop: Hop, spread: Int, color_at: fn(Int) -> Pixel) {
  line = Profile { from: hop.from.antenna.cell, to: hop.to.antenna.cell }
  for step in 0..=line.steps() {
    cell = line.cell(step)
    draw_square(edit image, cell.x, cell.y, spread, color_at(step))
  }
}

// The number goes to the right of its site, or to the left if there's no room.
fn draw_number(edit image: Image, number: Int, site: Cell) {
  shape = number_shape(number)
  half_width = shape[0].size / 2
  offset = half_width + 9
  x = if site.x + offset + half_width < image.grid.width {
    site.x + offset
  } else {
    site.x - offset
  }

  half_height = shape.size / 2
  y = max(min(site.y, image.grid.height - 1 - half_height), half_height)
  stamp(edit image, shape, x, y, paper, ink)
}

fn number_shape(number: Int) -> List<Text> {
  digits.map(all_digits => {
    var row = ""
    for digit in "{number}".bytes {
      start = Int(digit - '0') * digit_width
      row.add(all_digits[start..start + digit_width])
    }

    row
  })
}

// Draws a shape that's centered on x and y. Its outline makes it show on any background.
fn stamp(edit image: Image, shape: [Text], x: Int, y: Int, fill: Pixel, outline: Pixel) {
  for (color, spread) in [(outline, 1), (fill, 0)] {
    for row, line in shape {
      for column, symbol in line.bytes {
        if symbol != '#' { continue }
        draw_square(edit image, x + column - line.size / 2, y + row - shape.size / 2, spread, color)
      }
    }
  }
}

// The square reaches `spread` pixels to each side of x and y.
fn draw_square(edit image: Image, x: Int, y: Int, spread: Int, color: Pixel) {
  for down in -spread..=spread {
    for across in -spread..=spread { image.plot(x + across, y + down, color) }
  }
}
