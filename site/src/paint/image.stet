// Pictures are worked out as plain pixels, so they can be tested without a browser.
import ../rules/looks { Looks }
import ../rules/row { Row, lip_cells }

// Each pixel is four bytes: red, green, blue and opacity.
pub data Image { width: Size, height: Size, bytes: List<u8> }

pub fn Image.clear(width: Size, height: Size) -> Image {
  Image { width, height, bytes: List.filled(4 * width * height, u8(0)) }
}

pub fn Image.set(edit self, x: Int, y: Int, rgb: u32) {
  at = 4 * (y * @width + x)
  @bytes[at] = u8.wrap(rgb >> 16)
  @bytes[at + 1] = u8.wrap(rgb >> 8)
  @bytes[at + 2] = u8.wrap(rgb)
  @bytes[at + 3] = 255
}

// The rows laid flat, with the oldest at the top and one pixel for each cell.
pub fn unrolled(rows: [Row], looks: Looks) -> Image {
  var image = Image.clear(lip_cells, rows.size)
  for y, row in rows {
    for x, is_on in row { image.set(x, y, looks.rgb(is_on)) }
  }

  image
}
