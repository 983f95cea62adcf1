import ./diary { Diary }
import ./genome { Genome }
import ./looks { Looks }
import ./snail { Snail }

test "a cell names the care of its own day, and only if that overruled the table" {
  var diary = Diary()
  diary.add(:chill)
  diary.add(:fast)

  // Table 204 copies the row above.
  egg = Egg {
    genome: Genome(Rule.numbered(204), Rule.numbered(0), [:mother; 8]),
    looks: Looks { pigment: :ink, ground: :cream, form: :moon },
    speckles: [4, 5, 6],
  }

  shell = (Snail { id: 0, egg, diary }).shell()
  expect describe_cell(egg, shell, Place { day: 1, cell: 4 })
    == "Day 1, cell 5: off-on-on gives on, from a wild mother. But the chill turned it off."
  expect describe_cell(egg, shell, Place { day: 2, cell: 5 })
    == "Day 2, cell 6: off-on-on gives on, from a wild mother."
  expect describe_cell(egg, shell, Place { day: 2, cell: 6 })
    == "Day 2, cell 7: on-on-off gives on, from a wild mother. But the fast turned it off."
  expect describe_cell(egg, shell, Place { day: 3, cell: 0 }) is none
}
