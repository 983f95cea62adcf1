import ./care { Care }
import ./diary { Diary }
import ./helpers { snail_of_table }

// The egg and the shell of a snail that has had just this care.
fn cared_for(table_number: u8, speckles: List<Cell>, cares: [Care]) -> (Egg, Shell) {
  var diary = Diary()
  for care in cares { diary.add(care) }
  snail = snail_of_table(table_number, speckles, diary)
  (snail.egg, snail.shell())
}

test "a cell names the care of its own day, and says whether that overruled the table" {
  // Table 204 copies the row above.
  (egg, shell) = cared_for(204, [4, 5, 6], [:chill, :fast])
  expect describe_cell(egg, shell, Place { day: 1, cell: 4 })
    == "Day 1, cell 5: off-on-on gives on, from a wild mother. But the chill turned it off."
  expect describe_cell(egg, shell, Place { day: 2, cell: 5 })
    == "Day 2, cell 6: off-on-on gives on, from a wild mother. The fast left it on."
  expect describe_cell(egg, shell, Place { day: 2, cell: 6 })
    == "Day 2, cell 7: on-on-off gives on, from a wild mother. But the fast turned it off."
  expect describe_cell(egg, shell, Place { day: 3, cell: 0 }) is none
}

type Cares = List<Care> where 1 <= it.size <= 6

test "every cell of a disturbed row names that care, and ends with the state that was printed" (
  table_number: u8,
  speckles: List<Cell>,
  cares: Cares,
  cell: Cell,
) {
  (egg, shell) = cared_for(table_number, speckles, cares)
  for past, care in cares {
    text = describe_cell(egg, shell, Place { day: past + 1, cell }) else panic("it was printed")
    named = Care.all.filter(other => text.contains(other.name))
    expect named == Care.all.filter(other => other == care and care != :graze)
    states =
      text.replace(",", "").replace(".", "").words().list().filter(word => word is "on" | "off")
    expect (states.last() == "on") == shell.rows[past + 1][cell]
  }
}

test "a feast or a fast that leaves the row as grazing would is said to change nothing" {
  (egg, shell) = cared_for(204, [4], [:fast, :feast, :feast, :fast])
  expect [1, 2, 3, 4].map(day => describe_care(shell, day, false)) == [
    "Fast on day 1 changed nothing",
    "Feast on day 2",
    "Feast on day 3 changed nothing",
    "Fast on day 4",
  ]
  expect describe_cell(egg, shell, Place { day: 1, cell: 4 })
    == "Day 1, cell 5: off-on-off gives on, from a wild mother. The fast changed nothing in this row."
}
