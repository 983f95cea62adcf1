fn first_days(diary: Diary, count: Size) -> List<Care> {
  List.filled_by(count, past => diary.care_due(past + 1))
}

test "a routine counts from its first day, skips printed ones, and includes its last" {
  var diary = Diary()
  for _ in 0..2 { diary.add(:feast) }
  expect diary.plan_routine(Routine { care: :chill, interval: 2, first: 2, last: 6 }) == 2
  expect diary.age == 2 and diary.days_of(:chill) == 0
  diary.follow(6)
  cares = List.filled_by(diary.age, i => diary.care_on(i + 1))
  expect cares == [:feast, :feast, :graze, :chill, :graze, :chill, :graze, :graze]
}

test "a routine replaces the plan on its own days, and care by hand on the next day alone" {
  var diary = Diary()
  expect diary.plan_routine(Routine { care: :fast, last: 5 }) == 5
  expect diary.plan_routine(Routine { care: :graze, interval: 2, first: 3, last: 4 }) == 1
  expect diary.plan_routine(Routine { care: :chill, interval: 360, first: 4 }) == 1
  diary.add(:graze)
  expect first_days(diary, 6) == [:graze, :fast, :graze, :chill, :fast, :graze]
}

test "a full diary takes no more days" {
  var diary = Diary()
  diary.follow(500)
  diary.add(:fast)
  expect diary.age == 360 and diary.care_on(360) == :graze and diary.care_on(361) == :graze
}

test "a saved diary can't have care for a day that hasn't come" {
  expect json.try_decode<Diary>(`{"age":3,"disturbances":[[3,"fast"]]}`) is not none
  expect json.try_decode<Diary>(`{"age":3,"disturbances":[[4,"fast"]]}`) is none
}

test "a saved plan can have only the days that are still to come" {
  for (day, is_read) in [(0, false), (3, false), (4, true), (360, true), (361, false)] {
    saved = json.fill(`{"age":3,"plan":[[?,"fast"]]}`, day)
    expect (json.try_decode<Diary>(saved) is not none) == is_read
  }
}

fn change_by(edit diary: Diary, routine: Routine) -> Change {
  before = copy diary
  _ = diary.plan_routine(routine)
  Change { before, after: diary }
}

test "undoing a routine brings back what it wrote over, and counts just the days that differ" {
  var diary = Diary()
  _ = diary.plan_routine(Routine { care: :feast, last: 1 })
  _ = diary.plan_routine(Routine { care: :fast, first: 2, last: 2 })
  change = change_by(edit diary, Routine { care: :fast })
  expect change.days_altered() == 359 and diary.undo(change) == 359
  expect first_days(diary, 360) == [Care.feast, Care.fast] + List.filled(358, Care.graze)
  expect change_by(edit diary, Routine { care: :feast, last: 1 }).days_altered() == 0
}

test "undoing leaves the days that have since been printed, or planned by someone else" {
  var diary = Diary()
  change = change_by(edit diary, Routine { care: :fast, last: 4 })
  diary.follow(1)
  _ = diary.plan_routine(Routine { care: :chill, interval: 2, first: 3, last: 5 })
  expect diary.undo(change) == 2
  expect first_days(diary, 6) == [:fast, :graze, :chill, :graze, :chill, :graze]
}
