test "only a whole number from 1 to 360 is a day or an interval" {
  bad = each("", " ", "0", "-3", "361", "200.5", "1e2", "1 2", "ten", "99999999999999999999")
  expect read_routine(:fast, bad, "1", "360") fails Mistake.bad_interval
  expect read_routine(:fast, "1", bad, "360") fails Mistake.bad_first
  expect read_routine(:fast, "1", "1", bad) fails Mistake.bad_last
}

test "a routine can begin on its last day, but not after it" {
  expect read_routine(:chill, "360", " 200", "200 ")
    == Routine { care: :chill, interval: 360, first: 200, last: 200 }
  expect read_routine(:chill, "1", "201", "200") fails Mistake.backward
}
