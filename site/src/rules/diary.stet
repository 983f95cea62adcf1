// The care that a snail has had, day by day.
import json { Json }
import ./care { Care }

pub const days_to_grow = 360

pub type Age = Int where 0 <= it <= days_to_grow

// Days count from 1. Most are spent grazing, so only the others are written down.
pub type Diary { pub readonly age: Age = 0, pub readonly disturbances: Map<Int, Care> = Map() }
  claim every day, _ in @disturbances { 1 <= day <= @age }

pub Diary is Json

pub fn Diary.new() -> Diary { Diary {} }

pub fn Diary.care_on(self, day: Int) -> Care {
  claim if @disturbances.has(day) { @disturbances.get(day) == result } else { result == :graze }

  @disturbances.get(day) else :graze
}

// Whether this diary begins with all the days of an earlier one.
pub spec fn Diary.continues(self, earlier: Diary) -> Bool {
  @age >= earlier.age and every day in 1..=earlier.age { @care_on(day) == earlier.care_on(day) }
}

pub fn Diary.is_full(self) -> Bool { @age == days_to_grow }

pub fn Diary.days_of(self, care: Care) -> Int {
  List.filled_by(@age, past => @care_on(past + 1)).count(given => given == care)
}

// Adds a day, unless the snail is fully grown.
pub fn Diary.add(edit self, care: Care) {
  claim @age == min(old @age + 1, days_to_grow)
  claim if old @age < days_to_grow { @care_on(@age) == care }
  claim every day in 0..=old @age { @care_on(day) == (old self).care_on(day) }

  if @is_full() { return }
  @age += 1
  if care != :graze { @disturbances[@age] = care }
}

pub type Interval = Int where 1 <= it <= days_to_grow

// A standing order for one kind of care, on each day whose number is a multiple of `interval`.
pub data Routine { care: Care = :graze, interval: Interval = 36 }

pub fn Routine.care_on(self, day: Int) -> Care {
  if day % @interval == 0 { @care } else { :graze }
}

// Keeps to the routine for this many days, or until the snail is fully grown.
pub fn Diary.follow(edit self, routine: Routine, days: Int) {
  claim @age == (old @age + days).clamp(old @age, days_to_grow)
  claim every day in 0..=@age {
    @care_on(day) == if day <= old @age { (old self).care_on(day) } else { routine.care_on(day) }
  }

  for _ in 0..days { @add(routine.care_on(@age + 1)) }
}
