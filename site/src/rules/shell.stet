// A shell is all the rows that a snail has printed.
import ./care { follows, next_row }
import ./diary { Diary }
import ./row { Row, Rule }

// `rows[0]` is the row that the snail hatched with, and `rows[day]` was printed on that day.
pub type Shell { pub readonly rule: Rule, pub readonly diary: Diary, pub readonly rows: List<Row> }
  claim @rows.size == @diary.age + 1
  // Each row follows exactly from the row before, the inherited table and that day's care.
  claim every day in 1..@rows.size {
    follows(@rows[day], @rows[day - 1], @rule, @diary.care_on(day))
  }

pub fn Shell.new(first_row: Row, rule: Rule, diary: Diary) -> Shell {
  claim result.rows[0] == first_row and result.rule == rule and identical(result.diary, diary)

  var rows: List<Row> = [first_row]
  for day in 1..=diary.age { rows.push(next_row(rows[day - 1], rule, diary.care_on(day))) }
  Shell { rule, diary, rows }
}

// Whether a day's row is just what grazing would have printed, whatever care it had.
pub fn Shell.is_as_grazed(self, day: Int) -> Bool {
  require 1 <= day < @rows.size
  claim result == follows(@rows[day], @rows[day - 1], @rule, :graze)

  // A chill always shows.
  claim if @diary.care_on(day) == :chill { not result }

  @rows[day] == next_row(@rows[day - 1], @rule, :graze)
}

// The rows aren't saved, but worked out again from the diary. That never repaints a row that was
// already printed, whatever care came after it.
pub proof fn printed_rows_stay(young: Shell, older: Shell, day: Size) {
  require young.rule == older.rule and young.rows[0] == older.rows[0]
  require day <= young.diary.age and day <= older.diary.age
  require every past in 1..=day { young.diary.care_on(past) == older.diary.care_on(past) }
  claim young.rows[day] == older.rows[day]

  if day > 0 { printed_rows_stay(young, older, day - 1) }
}
