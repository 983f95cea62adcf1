// Sorts shells by how they look. This is a judgment by eye, and says nothing about repeating.
import ./row { Row, lip_cells }

pub table Family | label: Str      | hint: Str {
  triangles      | "Triangles"     | "Cascades of tents, large and small"
  bars           | "Slanting bars" | "Each row slips sideways"
  checks         | "Checks"        | "Cells take turns, row by row"
  stripes        | "Stripes"       | "Each cell copies itself"
  lace           | "Lace"          | "Restless, with no room for a tent"
  bands          | "Bands"         | "The whole lip blinks at once"
  plain          | "Plain"         | "The lip settles on one color"
}

// A row is slipping if each of its last two steps took this many days at most.
const max_days_per_step = 8

// Stripes and bands need only three quarters of the lip, but it has to keep to them for many rows,
// since the inside of a triangle holds still for a few.
const min_cells_in_step = 54
const run_rows = 12

// A shell has enough triangles if it has one for every this many rows.
const rows_per_triangle = 12

// The family that most of the rows vote for. A tie goes to the one that's listed first.
pub fn classify(rows: [Row]) -> Family {
  is_tented = has_enough_triangles(rows)
  cells_on = rows.map(row => row.count(is_on => is_on))
  var votes = List<Family>()
  for day in 2..rows.size { votes.push(vote_of(rows, day, cells_on, is_tented)) }

  Family.all.max_by(family => votes.count(vote => vote == family)) else panic("there are families")
}

// One row's vote, by the tests in README.md and in their order. `cells_on` has the count for each
// row, and `is_tented` is whether the whole shell has enough triangles.
fn vote_of(rows: [Row], day: Int, cells_on: [Int], is_tented: Bool) -> Family {
  if is_slipping(rows, cells_on, day) { return :bars }

  is_still = rows[day] == rows[day - 1]
  is_one_color = cells_on[day] == 0 or cells_on[day] == lip_cells
  if is_one_color {
    return if is_still { :plain } else { :bands }
  }

  if is_still { return :stripes }

  if stripes_or_bands(rows, day) is some(family) { return family }
  if rows[day] == rows[day - 2] { return :checks }
  if is_tented { :triangles } else { :lace }
}

// Whether the whole lip has just taken the same step twice running. Rows with different numbers of
// cells on can't be a step apart, which rules most of them out quickly.
fn is_slipping(rows: [Row], cells_on: [Int], day: Int) -> Bool {
  any step_days in 1..=min(day / 2, max_days_per_step) {
    first = day - 2 * step_days
    cells_on[day] == cells_on[day - step_days]
      and cells_on[day] == cells_on[first]
      and is_two_steps(rows[first..=day], step_days)
  }
}

fn is_two_steps(run: [Row], step_days: Int) -> Bool {
  // A lip that ends as it began has held still, or has stepped back.
  if run[0] == run[2 * step_days] { return false }
  any distance in 1..lip_cells / 2 {
    [-distance, distance].any(shift => every day in 0..=step_days {
      is_shifted(run[day + step_days], run[day], shift)
    })
  }
}

// It's none unless enough cells have held still, or blinked in step, through the run of rows that
// ends on this day.
fn stripes_or_bands(rows: [Row], day: Int) -> Family? {
  if day + 1 < run_rows { return none }
  run = rows[day + 1 - run_rows..=day]

  // Each is counted by the color that it starts with, off and then on.
  var still = [0, 0], blinking = [0, 0], out_of_step = 0
  for cell, is_on in run[0] {
    if not keeps_its_beat(run, cell) {
      out_of_step += 1
      if lip_cells - out_of_step < min_cells_in_step { return none }
      continue
    }

    color = if is_on { 1 } else { 0 }
    if run[1][cell] == is_on { still[color] += 1 } else { blinking[color] += 1 }
  }

  if blinking.any(count => count >= min_cells_in_step) { return :bands }

  // Still cells that are all one color are just the ground behind some other pattern.
  if still.sum() >= min_cells_in_step and not still.has(0) { return :stripes }
  none
}

// Whether the cell either holds still or blinks, all through these rows.
fn keeps_its_beat(rows: [Row], cell: Int) -> Bool {
  every day in 2..rows.size { rows[day][cell] == rows[day - 2][cell] }
}

fn cell_at(row: Row, cell: Int) -> Bool { row[cell.floor_mod(lip_cells)] }

fn is_shifted(row: Row, earlier: Row, shift: Int) -> Bool {
  for cell in 0..lip_cells {
    if row[cell] != cell_at(earlier, cell + shift) { return false }
  }

  true
}

fn has_enough_triangles(rows: [Row]) -> Bool {
  var count = 0
  for day in 1..rows.size - 2 {
    for cell in 0..lip_cells {
      if is_triangle_at(rows, day, cell) { count += 1 }
    }

    if count * rows_per_triangle >= rows.size { return true }
  }

  false
}

// Whether a wedge of five, three and one cells of one color hangs below a cell of the other.
fn is_triangle_at(rows: [Row], day: Int, cell: Int) -> Bool {
  color = rows[day][cell]
  if rows[day - 1][cell] == color { return false }
  for depth in 0..3 {
    for offset in depth - 2..=2 - depth {
      if cell_at(rows[day + depth], cell + offset) != color { return false }
    }
  }

  true
}
