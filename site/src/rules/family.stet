// Sorts shells by how they look. This is a judgment by eye, and says nothing about repeating.
import ./row { Row, lip_cells }

pub table Family | label: Str      | hint: Str {
  triangles      | "Triangles"     | "Cascades of tents, large and small"
  bars           | "Slanting bars" | "Each row slips sideways"
  checks         | "Checks"        | "Cells take turns, row by row"
  stripes        | "Stripes"       | "Each cell copies itself"
  lace           | "Lace"          | "Restless, with no room for a tent"
  bands          | "Bands"         | "The whole lip blinks at once"
  plain          | "Plain"         | "The lip settles on one color"
}

// A restless shell counts as triangles if it has one for every this many rows.
const rows_per_triangle = 12

// The family that most of the rows belong to.
pub fn classify(rows: [Row]) -> Family {
  restless: Family = if count_triangles(rows) * rows_per_triangle >= rows.size {
    :triangles
  } else {
    :lace
  }

  var votes = List<Family>()
  for day in 2..rows.size {
    votes.push(settled_family(rows[day], rows[day - 1], rows[day - 2]) else restless)
  }

  Family.all.max_by(family => votes.count(vote => vote == family)) else panic("there are families")
}

// It's none if the row is nothing like the two before it.
fn settled_family(row: Row, last: Row, before_last: Row) -> Family? {
  if row.all(cell => cell == row[0]) {
    return if row == last { :plain } else { :bands }
  }

  if row == last { return :stripes }
  if row == before_last { return :checks }
  if [-2, -1, 1, 2].any(shift => is_shifted(row, before_last, shift)) { return :bars }
  none
}

fn cell_at(row: Row, cell: Int) -> Bool { row[cell.floor_mod(lip_cells)] }

fn is_shifted(row: Row, earlier: Row, shift: Int) -> Bool {
  for cell in 0..lip_cells {
    if row[cell] != cell_at(earlier, cell + shift) { return false }
  }

  true
}

fn count_triangles(rows: [Row]) -> Int {
  var count = 0
  for day in 1..rows.size - 2 {
    for cell in 0..lip_cells {
      if is_triangle_at(rows, day, cell) { count += 1 }
    }
  }

  count
}

// Whether a wedge of five, three and one cells of one color hangs below a cell of the other.
fn is_triangle_at(rows: [Row], day: Int, cell: Int) -> Bool {
  color = rows[day][cell]
  if rows[day - 1][cell] == color { return false }
  for depth in 0..3 {
    for offset in depth - 2..=2 - depth {
      if cell_at(rows[day + depth], cell + offset) != color { return false }
    }
  }

  true
}
