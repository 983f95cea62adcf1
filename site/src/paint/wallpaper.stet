// Tiles a sheet with rows of a shell.
import ../rules/looks { Looks }
import ../rules/row { Row, lip_cells }
import ./image { Image }

pub table Paper | label: Str | width: Size | height: Size {
  desktop       | "Desktop"  | 1920        | 1080
  phone         | "Phone"    | 1080        | 2340
}

pub type CellSize = Int where 2 <= it <= 24

// `first_row` is the one that goes at the top.
pub data Layout {
  paper: Paper = :desktop,
  cell_size: CellSize = 6,
  first_row: Size = 0,
  is_mirrored: Bool = false,
}

// A mirrored tile is twice as long, and its second half is a reflection of its first.
spec fn place_in_tile(position: Int, count: Int, is_mirrored: Bool) -> Int {
  require position >= 0 and count > 0
  claim 0 <= result < count

  if not is_mirrored { return position % count }
  at = position % (2 * count)
  min(at, 2 * count - 1 - at)
}

// Which of `count` items goes at a position. Mirroring runs every second copy backward.
fn tiled(position: Size, count: Size, is_mirrored: Bool) -> Size {
  require count > 0
  claim result < count
  claim result == place_in_tile(position, count, is_mirrored)

  at = position % count
  if is_mirrored and position / count % 2 == 1 { count - 1 - at } else { at }
}

spec fn color_at(rows: [Row], looks: Looks, layout: Layout, x: Size, y: Size) -> u32 {
  require rows.size > 0

  row = rows[place_in_tile(layout.first_row + y / layout.cell_size, rows.size, layout.is_mirrored)]
  looks.rgb(row[place_in_tile(x / layout.cell_size, 72, layout.is_mirrored)])
}

pub fn print(rows: [Row], looks: Looks, layout: Layout) -> Image {
  require rows.size > 0
  claim result.width == layout.paper.width and result.height == layout.paper.height
  claim every y in 0..result.height {
    every x in 0..result.width {
      result.has_color(y * result.width + x, color_at(rows, looks, layout, x, y))
    }
  }

  var sheet = Image.clear(layout.paper.width, layout.paper.height)
  cells =
    List.filled_by(sheet.width, x => tiled(x / layout.cell_size, lip_cells, layout.is_mirrored))
  for y in 0..sheet.height {
    row = rows[tiled(layout.first_row + y / layout.cell_size, rows.size, layout.is_mirrored)]
    for x, cell in cells { sheet.set(x, y, looks.rgb(row[cell])) }
  }

  sheet
}

expect List.filled_by(7, at => tiled(at, 3, false)) == [0, 1, 2, 0, 1, 2, 0]
expect List.filled_by(7, at => tiled(at, 3, true)) == [0, 1, 2, 2, 1, 0, 0]
