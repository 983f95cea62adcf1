test "a routine counts from hatching, and not from when it was set" {
  var diary = Diary()
  diary.add(:feast)
  diary.follow(Routine { care: :chill, interval: 3 }, 5)
  cares = List.filled_by(diary.age, i => diary.care_on(i + 1))
  expect cares == [:feast, :graze, :chill, :graze, :graze, :chill]
}

test "a full diary takes no more days" {
  var diary = Diary()
  diary.follow(Routine {}, 500)
  diary.add(:fast)
  expect diary.age == 360 and diary.care_on(360) == :graze and diary.care_on(361) == :graze
}

test "a saved diary can't have care for a day that hasn't come" {
  expect json.try_decode<Diary>(`{"age":3,"disturbances":[[3,"fast"]]}`) is not none
  expect json.try_decode<Diary>(`{"age":3,"disturbances":[[4,"fast"]]}`) is none
}
