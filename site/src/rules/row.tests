test "rule 30 has the entries that its bits spell" {
  expect Rule.numbered(30).entries == [false, true, true, true, true, false, false, false]
}

test "a rule keeps its number" (number: u8) { expect Rule.numbered(number).number() == number }

test "the two ends of the lip are neighbors" {
  expect entry_at(row_of([71]), 0) == 4
  expect entry_at(row_of([0]), 71) == 1
}
