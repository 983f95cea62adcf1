import ./diary { Diary, Routine }
import ./genome { Genome }
import ./row { Rule }
import ./wild

// Table 204 copies each row, so only care changes it.
fn verdict_on_stripes(routine: Routine) -> Text {
  var snail = copy wild.snails()[0]
  snail.egg.genome = Genome(Rule.numbered(204), Rule.numbered(204), [:mother; 8])
  snail.diary = Diary()
  snail.diary.follow(routine, 360)
  listing_of(snail).verdict
}

test "a repeat ends on the day before it's disturbed, and can begin on that day" {
  expect verdict_on_stripes(Routine {}) == "Repeats every row, days 0 to 360"
  expect verdict_on_stripes(Routine { care: :chill, interval: 360 })
    == "Repeats every row, days 0 to 359"
  expect verdict_on_stripes(Routine { care: :feast, interval: 90 })
    == "Repeats every row, days 90 to 360"
}

test "a routine can make a repeat of its own, since each chill undoes the last" {
  expect verdict_on_stripes(Routine { care: :chill, interval: 90 })
    == "Repeats every 180 rows, days 0 to 360"
  expect verdict_on_stripes(Routine { care: :chill, interval: 91 })
    == "Repeats every row, days 0 to 90"
}
