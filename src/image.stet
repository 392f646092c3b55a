// A picture with one pixel for each cell of a grid, and its PPM file.
import parallel
import shading { Rgb }
import ./grid { Cell, Grid }

// These are sRGB bytes.
pub data Pixel { red: u8, green: u8, blue: u8 }

pub fn Pixel.of(color: Rgb) -> Pixel {
  bytes = color.opaque().to_packed().le_bytes()
  Pixel { red: bytes[0], green: bytes[1], blue: bytes[2] }
}

pub type Image { pub readonly grid: Grid, pixels: List<Pixel> }
  claim @pixels.size == @grid.cell_count()

pub fn Image.new(grid: Grid, color_of: pure fn(Cell) -> Rgb) -> Image {
  pixels = parallel.filled_by(grid.cell_count(), index => Pixel.of(color_of(grid.cell_at(index))))
  Image { grid, pixels }
}

pub fn Image.pixel(self, cell: Cell) -> Pixel { @pixels[@grid.index_of(cell)] }

// A mark may hang over the picture's edge, so a place that's outside it is ignored.
pub fn Image.plot(edit self, x: Int, y: Int, pixel: Pixel) {
  if 0 <= x < @grid.width and 0 <= y < @grid.height {
    @pixels[@grid.index_of(Cell { x, y })] = pixel
  }
}

pub fn Image.to_ppm(self) -> List<u8> {
  claim result.starts_with(ppm_header(@grid))
  claim result.size - ppm_header(@grid).size == @grid.width * @grid.height * 3

  var bytes = ppm_header(@grid).into_bytes()
  for pixel in @pixels { bytes.extend([pixel.red, pixel.green, pixel.blue]) }
  bytes
}

fn ppm_header(grid: Grid) -> Text { "P6\n{grid.width} {grid.height}\n255\n" }

test "a PPM file has a header, and then the rows from the top" {
  colors = [0xff0000, 0x00ff00, 0x0000ff, 0x000000, 0x0a8020, 0xffffff]
  image =
    Image(Grid { width: 3, height: 2 }, cell => shading.srgb(u32(colors[cell.y * 3 + cell.x])))
  body: List<u8> = [255, 0, 0, 0, 255, 0, 0, 0, 255, 0, 0, 0, 10, 128, 32, 255, 255, 255]
  expect image.to_ppm() == concat(["P6\n3 2\n255\n", body])
}
