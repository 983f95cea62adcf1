import ./care { Care }
import ./diary { Diary, Interval, Routine }
import ./genome { Genome }
import ./looks { Looks }
import ./row { Cell, Rule }
import ./snail { Egg, Snail }

// This care, on each day whose number is a multiple of `interval`.
pub fn each_multiple(care: Care, interval: Interval) -> Routine {
  Routine { care, interval, first: interval }
}

pub fn diary_after(routine: Routine, days: Int) -> Diary {
  var diary = Diary()
  _ = diary.plan_routine(routine)
  diary.follow(days)
  diary
}

// A wild snail whose table is all its mother's. Its father's is the opposite, so a mix-up shows.
pub fn snail_of_table(number: u8, speckles: List<Cell>, diary: Diary) -> Snail {
  genome = Genome(Rule.numbered(number), Rule.numbered(~number), [:mother; 8])
  looks = Looks { pigment: :ink, ground: :cream, form: :moon }
  Snail { id: 0, egg: Egg { genome, looks, speckles }, diary }
}
