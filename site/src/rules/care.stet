// How one row follows from the row before, the table and the day's care.
import json { Json }
import ./row { Cell, Row, Rule, lip_cells }

pub table Care | label: Str | effect: Str {
  graze        | "Graze"    | "The table alone decides"
  feast        | "Feast"    | "Floods the middle third"
  fast         | "Fast"     | "One cell at most per third"
  chill        | "Chill"    | "Every ninth cell flips"
}

pub Care is Json

const third = lip_cells / 3
const chill_spacing = 9

// What each cell has to be, in the numbers that README.md gives.
pub spec fn is_due(before: Row, rule: Rule, care: Care, cell: Cell) -> Bool {
  by_table = rule.turns_on(before, cell)
  match care {
    :graze => by_table
    :feast => by_table or 24 <= cell < 48
    :fast => by_table and every other in cell / 24 * 24..cell { not rule.turns_on(before, other) }
    :chill => if cell % 9 == 4 { not by_table } else { by_table }
  }
}

pub spec fn follows(row: Row, before: Row, rule: Rule, care: Care) -> Bool {
  every cell in 0..lip_cells { row[cell] == is_due(before, rule, care, cell) }
}

pub fn next_row(before: Row, rule: Rule, care: Care) -> Row {
  claim follows(result, before, rule, care)

  var row = [false; lip_cells]
  for cell in 0..lip_cells { row[cell] = next_cell(before, rule, care, cell) }
  row
}

fn next_cell(before: Row, rule: Rule, care: Care, cell: Cell) -> Bool {
  claim result == is_due(before, rule, care, cell)

  by_table = rule.turns_on(before, cell)
  match care {
    :graze => by_table
    :feast => by_table or cell / third == 1
    :fast => by_table and has_ration_left(before, rule, cell)
    :chill => by_table != (cell % chill_spacing == chill_spacing / 2)
  }
}

// In a fast, each third of the lip has pigment for one cell, and the first that asks gets it.
fn has_ration_left(before: Row, rule: Rule, cell: Cell) -> Bool {
  for earlier in cell - cell % third..cell {
    if rule.turns_on(before, earlier) { return false }
  }

  true
}
