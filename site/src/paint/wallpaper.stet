// Tiles a sheet with rows of a shell.
import ../rules/looks { Looks }
import ../rules/row { Row, lip_cells }
import ./image { Image }

pub table Paper | label: Str | width: Size | height: Size {
  desktop       | "Desktop"  | 1920        | 1080
  phone         | "Phone"    | 1080        | 2340
}

pub type CellSize = Int where 2 <= it <= 24

// `first_row` is the one that goes at the top.
pub data Layout {
  paper: Paper = :desktop,
  cell_size: CellSize = 6,
  first_row: Size = 0,
  is_mirrored: Bool = false,
}

// Which of `count` items goes at a position. Mirroring runs every second copy backward.
fn tiled(position: Size, count: Size, is_mirrored: Bool) -> Size {
  require count > 0
  claim result < count

  at = position % count
  if is_mirrored and position / count % 2 == 1 { count - 1 - at } else { at }
}

pub fn print(rows: [Row], looks: Looks, layout: Layout) -> Image {
  var sheet = Image.clear(layout.paper.width, layout.paper.height)
  cells =
    List.filled_by(sheet.width, x => tiled(x / layout.cell_size, lip_cells, layout.is_mirrored))
  for y in 0..sheet.height {
    row = rows[tiled(layout.first_row + y / layout.cell_size, rows.size, layout.is_mirrored)]
    for x, cell in cells { sheet.set(x, y, looks.rgb(row[cell])) }
  }

  sheet
}

expect List.filled_by(7, at => tiled(at, 3, false)) == [0, 1, 2, 0, 1, 2, 0]
expect List.filled_by(7, at => tiled(at, 3, true)) == [0, 1, 2, 2, 1, 0, 0]
