import random
import ./diary { Routine }
import ./helpers { diary_after, each_multiple }
import ./row { Row, Rule, row_of }
import ./shell { Shell }

fn family_of(number: u8, routine: Routine = Routine {}) -> Family {
  diary = diary_after(routine, 360)
  classify(
    Shell(row_of([3, 11, 12, 25, 33, 34, 35, 47, 58, 60]), Rule.numbered(number), diary).rows
  )
}

test "well-known tables get the family that they're known for" {
  expect family_of(each(18, 22, 30, 90, 126, 150)) == :triangles
}

test "simple tables give the other families" {
  expect family_of(170) == :bars
  expect family_of(50) == :checks
  expect family_of(51) == :bands
  expect family_of(204) == :stripes
  expect family_of(45) == :lace
  expect family_of(0) == :plain and family_of(255) == :plain
}

test "a few disturbed rows don't change the family" {
  expect family_of(170, each_multiple(:chill, 30)) == :bars
  expect family_of(0, each_multiple(:feast, 30)) == :plain
  chilled = diary_after(each_multiple(:chill, 30), 360)
  expect classify(Shell(row_of([10, 40]), Rule.numbered(170), chilled).rows) == :bars
}

test "a fast wipes out the bars of rule 7, and leaves bands" {
  expect family_of(7) == :bars
  expect family_of(7, each_multiple(:fast, 60)) == :bands
}

// Up to a quarter of the lip, which misbehaves in a way that repeats every `period` rows. One more
// cell, well clear of these, is always out of step. That stops the whole lip from slipping to and
// fro, which no table can do.
data Flaw { cells: List<FlawedCell>, period: Period, seed: Int }
type FlawedCell = Int where 0 <= it <= 62
type Period = Int where 1 <= it <= 12

fn Flaw.spoil(self, take rows: List<Row>) -> List<Row> {
  for edit row in rows { row[67] = not row[67] }
  var rng = random.new(@seed)
  for cell in @cells[..min(@cells.size, 17)] {
    colors = List.filled_by(@period, _ => rng.below(2) == 1)
    for day, edit row in rows { row[cell] = colors[day % @period] }
  }

  rows
}

fn painted(is_on: fn(Int, Int) -> Bool) -> List<Row> {
  var rows = List.filled(361, [false; 72])
  for day in 0..=360 {
    for cell in 0..72 { rows[day][cell] = is_on(day, cell) }
  }

  rows
}

test "stripes are Stripes, whatever a quarter of the lip does" (flaw: Flaw, width: Period) {
  expect classify(flaw.spoil(painted((_, cell) => cell / width % 2 == 0))) == :stripes
}

test "bands are Bands, whatever a quarter of the lip does" (flaw: Flaw) {
  expect classify(flaw.spoil(painted((day, _) => day % 2 == 0))) == :bands
}

test "no flaw turns checks into Stripes or Bands" (flaw: Flaw) {
  flawed = Flaw { ..flaw, cells: flaw.cells[..min(flaw.cells.size, 16)] }
  expect classify(flawed.spoil(painted((day, cell) => (day + cell) % 2 == 0))) is not (:stripes
    | :bands)
}

test "stripes and bands need 54 cells that keep to them" {
  families = [17, 18, 19, 53, 54, 55].map(blinking_cells => {
    classify(painted((day, cell) => if cell < blinking_cells {
      day % 2 == 0
    } else {
      cell % 2 == 0
    }))
  })

  expect families == [:stripes, :stripes, :checks, :checks, :bands, :bands]
}

test "neither a bare lip nor the inside of a large triangle makes stripes" {
  expect classify(painted((day, cell) => cell == 9 and day % 2 == 0)) == :checks
  expect family_of(157, each_multiple(:fast, 24)) == :triangles
}
