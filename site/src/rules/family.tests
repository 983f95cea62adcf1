import random
import ./diary { Routine, all_grazing }
import ./helpers { diary_after, each_multiple }
import ./row { Row, Rule, row_of }
import ./shell { Shell }

fn family_of(number: u8, routine: Routine = all_grazing) -> Family {
  diary = diary_after(routine, 360)
  classify(
    Shell(row_of([3, 11, 12, 25, 33, 34, 35, 47, 58, 60]), Rule.numbered(number), diary).rows
  )
}

test "well-known tables get the family that they're known for" {
  expect family_of(each(18, 22, 30, 90, 126, 150)) == :triangles
}

test "simple tables give the other families" {
  expect family_of(170) == :bars
  expect family_of(50) == :checks
  expect family_of(51) == :bands
  expect family_of(204) == :stripes
  expect family_of(45) == :lace
  expect family_of(0) == :plain and family_of(255) == :plain
}

test "a few disturbed rows don't change the family" {
  expect family_of(170, each_multiple(:chill, 30)) == :bars
  expect family_of(0, each_multiple(:feast, 30)) == :plain
  chilled = diary_after(each_multiple(:chill, 30), 360)
  expect classify(Shell(row_of([10, 40]), Rule.numbered(170), chilled).rows) == :bars
}

test "a fast wipes out the bars of rule 7, and leaves bands" {
  expect family_of(7) == :bars
  expect family_of(7, each_multiple(:fast, 60)) == :bands
}

// Up to a quarter of the lip, which misbehaves in a way that repeats every `period` rows. One more
// cell, well clear of these, is always out of step and never moves. Without it, the flawed cells
// could hop round the lip in even steps, which is slipping, as a test below shows.
data Flaw { cells: List<FlawedCell>, period: Period, seed: Int }
type FlawedCell = Int where 0 <= it <= 62
type Period = Int where 1 <= it <= 12

fn Flaw.spoil(self, take rows: List<Row>) -> List<Row> {
  for edit row in rows { row[67] = not row[67] }
  var rng = random.new(@seed)
  for cell in @cells[..min(@cells.size, 17)] {
    colors = List.filled_by(@period, _ => rng.below(2) == 1)
    for day, edit row in rows { row[cell] = colors[day % @period] }
  }

  rows
}

fn painted(is_on: fn(Int, Int) -> Bool) -> List<Row> {
  var rows = List.filled(361, [false; 72])
  for day in 0..=360 {
    for cell in 0..72 { rows[day][cell] = is_on(day, cell) }
  }

  rows
}

test "stripes are Stripes, whatever a quarter of the lip does" (flaw: Flaw, width: Period) {
  expect classify(flaw.spoil(painted((_, cell) => cell / width % 2 == 0))) == :stripes
}

test "bands are Bands, whatever a quarter of the lip does" (flaw: Flaw) {
  expect classify(flaw.spoil(painted((day, _) => day % 2 == 0))) == :bands
}

test "a flaw that hops round the lip is Slanting bars, unless another stays where it is" {
  hopping = painted((day, cell) => (day % 2 == 0) != (cell == 24 * (day % 3)))
  expect classify(hopping) == :bars
  expect classify((Flaw { cells: [], period: 1, seed: 0 }).spoil(hopping)) == :bands
}

test "no flaw turns checks into Stripes or Bands" (flaw: Flaw) {
  flawed = Flaw { ..flaw, cells: flaw.cells[..min(flaw.cells.size, 16)] }
  expect classify(flawed.spoil(painted((day, cell) => (day + cell) % 2 == 0))) is not (:stripes
    | :bands)
}

test "stripes and bands need 54 cells that keep to them" {
  families = [17, 18, 19, 53, 54, 55].map(blinking_cells => {
    classify(painted((day, cell) => if cell < blinking_cells {
      day % 2 == 0
    } else {
      cell % 2 == 0
    }))
  })

  expect families == [:stripes, :stripes, :checks, :checks, :bands, :bands]
}

test "neither a bare lip nor the inside of a large triangle makes stripes" {
  expect classify(painted((day, cell) => cell == 9 and day % 2 == 0)) == :checks
  expect family_of(157, each_multiple(:fast, 24)) == :triangles
}

// A lip that goes through the same rows again and again, and moves as a whole between rounds.
data Lip { look: Look, distance: Distance, seed: Int }
type Look = speckled | thin_line | blinking_ground | holding_still

// Half way round the lip is as far one way as the other.
type Distance = Int where -35 <= it <= 35 and it != 0

// Each round takes `step_days`, and `steps_from_start` says how far the lip has got by that round.
fn Lip.family(self, step_days: Int, steps_from_start: fn(Int) -> Int) -> Family {
  var rng = random.new(@seed)
  speckles = List.filled_by(step_days * 72, _ => rng.below(2) == 1)
  classify(painted((day, cell) => {
    phase = day % step_days
    place = (cell - @distance * steps_from_start(day / step_days)).floor_mod(72)
    match @look {
      :speckled => speckles[phase * 72 + place]
      :thin_line => place <= phase
      :blinking_ground => (place <= phase) != (phase % 2 == 1)
      :holding_still => speckles[place]
    }
  }))
}

type StepDays = Int where 1 <= it <= 16

test "a lip that slips one way is Slanting bars just if a step takes eight days or fewer" (
  lip: Lip,
  step_days: StepDays,
) {
  expect (lip.family(step_days, round => round) == :bars) == (step_days <= 8)
}

test "a lip that steps one way and then back is never Slanting bars" (
  lip: Lip,
  step_days: StepDays,
) {
  expect lip.family(step_days, round => round % 2) != :bars
}

test "eight days for a step is the limit" {
  lip = Lip { look: each(Look.thin_line, Look.holding_still), distance: each(-1, 1), seed: 0 }
  expect [8, 9].map(days => lip.family(days, round => round) == :bars) == [true, false]
}

test "a step of half a motif, which the next undoes, isn't slipping" {
  expect classify(Shell(row_of([36, 44]), Rule.numbered(54), diary_after(all_grazing, 360)).rows)
    != :bars
}
