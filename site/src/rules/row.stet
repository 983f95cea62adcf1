// A row of pigment cells, and the table that says what grows from it.
import json { Json }

// Many small numbers divide 72, so checks and bars of many sizes fit round the lip.
pub const lip_cells = 72
pub const entry_count = 8

pub type Cell = Int where 0 <= it < lip_cells
pub type Row = [Bool; lip_cells]

// One of the eight ways that three cells can be on or off, read as a binary number.
pub type Entry = Int where 0 <= it < entry_count

// For each entry, whether the cell that grows from those three is on.
pub data Rule is Json { entries: [Bool; entry_count] }

// The rule that has this number in Wolfram's scheme, where each entry is one bit.
pub fn Rule.numbered(number: u8) -> Rule {
  claim result.number() == number

  var entries = [false; entry_count]
  for entry in 0..entry_count { entries[entry] = (number >> entry) & 1 == 1 }
  Rule { entries }
}

pub fn Rule.number(self) -> Int {
  claim 0 <= result <= 255
  claim every entry, is_on in @entries { is_on == ((result >> entry) % 2 == 1) }

  var number = 0
  for is_on in reverse @entries { number = number * 2 + bit(is_on) }
  number
}

fn bit(is_on: Bool) -> Int {
  if is_on { 1 } else { 0 }
}

// The entry that a cell and its two neighbors select. The lip is a ring, so its ends are neighbors.
pub fn entry_at(row: Row, cell: Cell) -> Entry {
  claim (result >= 4) == row[if cell == 0 { lip_cells - 1 } else { cell - 1 }]
  claim (result % 4 >= 2) == row[cell]
  claim (result % 2 == 1) == row[if cell == lip_cells - 1 { 0 } else { cell + 1 }]

  left = row[(cell + lip_cells - 1) % lip_cells]
  right = row[(cell + 1) % lip_cells]
  4 * bit(left) + 2 * bit(row[cell]) + bit(right)
}

// Whether the table turns this cell on in the row that follows `before`.
pub fn Rule.turns_on(self, before: Row, cell: Cell) -> Bool {
  spec left = if before[if cell == 0 { 71 } else { cell - 1 }] { 4 } else { 0 }
  spec middle = if before[cell] { 2 } else { 0 }
  spec right = if before[if cell == 71 { 0 } else { cell + 1 }] { 1 } else { 0 }
  claim result == @entries[left + middle + right]

  @entries[entry_at(before, cell)]
}

// The row in which just these cells are on.
pub fn row_of(cells: [Cell]) -> Row {
  claim every cell in 0..lip_cells { result[cell] == cells.has(cell) }

  var row = [false; lip_cells]
  for cell in cells { row[cell] = true }
  row
}
