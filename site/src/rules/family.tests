import ./diary { Diary, Routine }
import ./row { Rule, row_of }
import ./shell { Shell }

fn family_of(number: u8, routine: Routine = Routine {}) -> Family {
  var diary = Diary()
  diary.follow(routine, 360)
  classify(
    Shell(row_of([3, 11, 12, 25, 33, 34, 35, 47, 58, 60]), Rule.numbered(number), diary).rows
  )
}

test "well-known tables get the family that they're known for" {
  expect family_of(each(18, 22, 30, 90, 126, 150)) == :triangles
}

test "simple tables give the other families" {
  expect family_of(170) == :bars
  expect family_of(51) == :checks
  expect family_of(204) == :stripes
  expect family_of(45) == :lace
  expect family_of(0) == :plain and family_of(255) == :plain
}

test "a few disturbed rows don't change the family" {
  expect family_of(170, Routine { care: :chill, interval: 30 }) == :bars
  expect family_of(0, Routine { care: :feast, interval: 30 }) == :plain
}

test "a fast wipes out the bars of rule 7, and leaves bands" {
  expect family_of(7) == :bars
  expect family_of(7, Routine { care: :fast, interval: 60 }) == :bands
}
