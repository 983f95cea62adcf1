// Pictures are worked out as plain pixels, so they can be tested without a browser.
import ../rules/looks { Looks }
import ../rules/row { Row, lip_cells }

// Each pixel is four bytes: red, green, blue and opacity.
pub data Image { width: Size, height: Size, bytes: List<u8> }

pub fn Image.clear(width: Size, height: Size) -> Image {
  Image { width, height, bytes: List.filled(4 * width * height, u8(0)) }
}

// Whether a pixel is opaque, and has this color. Pixels are counted along each row in turn.
pub spec fn Image.has_color(self, pixel: Int, rgb: u32) -> Bool {
  0 <= pixel
    and 4 * pixel + 3 < @bytes.size
    and @bytes[4 * pixel] == u8.wrap(rgb >> 16)
    and @bytes[4 * pixel + 1] == u8.wrap(rgb >> 8)
    and @bytes[4 * pixel + 2] == u8.wrap(rgb)
    and @bytes[4 * pixel + 3] == 255
}

pub fn Image.set(edit self, x: Int, y: Int, rgb: u32) {
  claim @width == old @width and @height == old @height and @bytes.size == old @bytes.size
  claim @has_color(y * @width + x, rgb)
  claim every pixel: Int {
    every color: u32 {
      if pixel != y * @width + x and (old self).has_color(pixel, color) { @has_color(pixel, color) }
    }
  }

  at = 4 * (y * @width + x)
  @bytes[at] = u8.wrap(rgb >> 16)
  @bytes[at + 1] = u8.wrap(rgb >> 8)
  @bytes[at + 2] = u8.wrap(rgb)
  @bytes[at + 3] = 255
}

// The rows laid flat, with the oldest at the top and one pixel for each cell.
pub fn unrolled(rows: [Row], looks: Looks) -> Image {
  claim result.width == 72 and result.height == rows.size
  claim every y, row in rows {
    every x, is_on in row { result.has_color(y * 72 + x, looks.rgb(is_on)) }
  }

  var image = Image.clear(lip_cells, rows.size)
  for y, row in rows {
    for x, is_on in row { image.set(x, y, looks.rgb(is_on)) }
  }

  image
}
