import ./care { Care }
import ./diary { Diary }
import ./genome { Genome }
import ./looks { Looks }
import ./snail { Snail }

const inky = Looks { pigment: :ink, ground: :cream, form: :moon }

test "a cell names the care of its own day, and says whether that overruled the table" {
  var diary = Diary()
  diary.add(:chill)
  diary.add(:fast)

  // Table 204 copies the row above.
  egg = Egg {
    genome: Genome(Rule.numbered(204), Rule.numbered(0), [:mother; 8]),
    looks: inky,
    speckles: [4, 5, 6],
  }

  shell = (Snail { id: 0, egg, diary }).shell()
  expect describe_cell(egg, shell, Place { day: 1, cell: 4 })
    == "Day 1, cell 5: off-on-on gives on, from a wild mother. But the chill turned it off."
  expect describe_cell(egg, shell, Place { day: 2, cell: 5 })
    == "Day 2, cell 6: off-on-on gives on, from a wild mother. The fast left it on."
  expect describe_cell(egg, shell, Place { day: 2, cell: 6 })
    == "Day 2, cell 7: on-on-off gives on, from a wild mother. But the fast turned it off."
  expect describe_cell(egg, shell, Place { day: 3, cell: 0 }) is none
}

type Cares = List<Care> where 1 <= it.size <= 6

test "every cell of a disturbed row names that care, and ends with the state that was printed" (
  table_number: u8,
  speckles: List<Cell>,
  cares: Cares,
  cell: Cell,
) {
  var diary = Diary()
  for care in cares { diary.add(care) }
  rule = Rule.numbered(table_number)
  egg = Egg { genome: Genome(rule, rule, [:mother; 8]), looks: inky, speckles }
  shell = (Snail { id: 0, egg, diary }).shell()
  for past, care in cares {
    text = describe_cell(egg, shell, Place { day: past + 1, cell }) else panic("it was printed")
    named = Care.all.filter(other => text.contains(other.name))
    expect named == Care.all.filter(other => other == care and care != :graze)
    states =
      text.replace(",", "").replace(".", "").words().list().filter(word => word is "on" | "off")
    expect (states.last() == "on") == shell.rows[past + 1][cell]
  }
}

test "a feast or a fast that leaves the row as grazing would is said to change nothing" {
  var diary = Diary()
  for care in [Care.fast, Care.feast, Care.feast, Care.fast] { diary.add(care) }
  copies = Rule.numbered(204)
  egg = Egg { genome: Genome(copies, copies, [:mother; 8]), looks: inky, speckles: [4] }
  shell = (Snail { id: 0, egg, diary }).shell()
  expect [1, 2, 3, 4].map(day => describe_care(shell, day, false)) == [
    "Fast on day 1 changed nothing",
    "Feast on day 2",
    "Feast on day 3 changed nothing",
    "Fast on day 4",
  ]
  expect describe_cell(egg, shell, Place { day: 1, cell: 4 })
    == "Day 1, cell 5: off-on-off gives on, from a wild mother. The fast changed nothing in this row."
}
