import ./care { Care }
import ./diary { Diary, Interval, Routine }

// This care, on each day whose number is a multiple of `interval`.
pub fn each_multiple(care: Care, interval: Interval) -> Routine {
  Routine { care, interval, first: interval }
}

pub fn diary_after(routine: Routine, days: Int) -> Diary {
  var diary = Diary()
  _ = diary.plan_routine(routine)
  diary.follow(days)
  diary
}
