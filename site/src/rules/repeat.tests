import ./row { Cell, row_of }

// Rows that each have one cell on.
fn dots(count: Size, cell_in_row: fn(Int) -> Cell) -> List<Row> {
  List.filled_by(count, at => row_of([cell_in_row(at)]))
}

test "a motif is found with its shortest period" {
  expect find(dots(100, at => at % 5)) == Repeat { first: 0, end: 100, period: 5 }
}

test "a repeat has to cover 60 rows" {
  expect find([]) is none
  expect find(dots(59, _ => 0)) is none
  expect find(dots(60, _ => 0)) == Repeat { first: 0, end: 60, period: 1 }
}

test "a motif that only slides sideways hasn't repeated until it has been round twice" {
  expect find(dots(143, at => at % 72)) is none
  expect find(dots(144, at => at % 72)) == Repeat { first: 0, end: 144, period: 72 }
}

test "one wrong cell breaks a repeat, and the longer side is named" {
  var rows = dots(200, at => at % 3)
  rows[70][71] = true
  expect find(rows) == Repeat { first: 71, end: 200, period: 3 }
  rows[135][71] = true
  expect find(rows) == Repeat { first: 0, end: 70, period: 3 }
}

test "of two repeats as long, the shorter period wins, wherever it is" {
  expect find(dots(120, at => if at < 60 { at % 3 } else { 10 + at % 2 }))
    == Repeat { first: 60, end: 120, period: 2 }
  expect find(dots(120, at => if at < 60 { at % 2 } else { 10 + at % 3 }))
    == Repeat { first: 0, end: 60, period: 2 }
}

test "of two repeats with one length and period, the earlier wins" {
  expect find(dots(120, at => at / 60 * 10 + at % 2)) == Repeat { first: 0, end: 60, period: 2 }
}

test "a motif begins where its repeat does" {
  expect motif_of(dots(100, at => if at < 4 { 71 } else { at % 3 })) == dots(3, at => (at + 1) % 3)
  expect motif_of(dots(59, _ => 0)) is none
}
