import ./row { row_of }

// Rule 90 turns a cell on when just one of its two neighbors was on, and rule 204 copies the row.
const forks = Rule.numbered(90)
const copies = Rule.numbered(204)

test "grazing leaves the row to the table" {
  expect next_row(row_of([0, 10]), forks, :graze) == row_of([71, 1, 9, 11])
  expect next_row(row_of([10, 11]), Rule.numbered(30), :graze) == row_of([9, 10, 12])
}

test "a feast floods the middle third, and leaves the rest to the table" {
  flooded: List<Cell> = List.filled_by(24, i => 24 + i)
  expect next_row(row_of([10]), forks, :feast) == row_of(flooded + [9, 11])
}

test "a fast keeps the first cell that the table turns on in each third" {
  expect next_row(row_of([5, 23, 24, 47, 70]), copies, :fast) == row_of([5, 24, 70])
  expect next_row(row_of([10]), forks, :fast) == row_of([9])
  expect next_row(row_of([]), forks, :fast) == row_of([])
}

test "a chill flips every ninth cell" {
  expect next_row(row_of([4, 5]), copies, :chill) == row_of([5, 13, 22, 31, 40, 49, 58, 67])
}
