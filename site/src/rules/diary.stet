// The care that a snail has had, day by day, and the care that's planned for the rest of its days.
import json { Json }
import ./care { Care }

pub const days_to_grow = 360

pub type Age = Int where 0 <= it <= days_to_grow
pub type Day = Int where 1 <= it <= days_to_grow

// Days count from 1. Most are spent grazing, so only the others are written down.
pub type Diary {
  pub readonly age: Age = 0,
  pub readonly disturbances: Map<Int, Care> = Map(),
  plan: Map<Int, Care> = Map(),
}
  claim every day, _ in @disturbances { 1 <= day <= @age }
  claim every day, _ in @plan { @age < day <= days_to_grow }

pub Diary is Json

pub fn Diary.new() -> Diary { Diary {} }

pub fn Diary.care_on(self, day: Int) -> Care {
  claim if @disturbances.has(day) { @disturbances.get(day) == result } else { result == :graze }

  @disturbances.get(day) else :graze
}

// The care that a day had, or else the care that's planned for it.
pub fn Diary.care_due(self, day: Int) -> Care {
  if day <= @age { @care_on(day) } else { @plan.get(day) else :graze }
}

// Whether this diary begins with all the days of an earlier one.
pub spec fn Diary.continues(self, earlier: Diary) -> Bool {
  @age >= earlier.age and every day in 1..=earlier.age { @care_on(day) == earlier.care_on(day) }
}

// Whether each day has the care that it had, or was going to have, in an earlier diary.
pub spec fn Diary.keeps_plan(self, earlier: Diary) -> Bool {
  every day in 1..=360 { @care_due(day) == earlier.care_due(day) }
}

pub fn Diary.is_full(self) -> Bool { @age == days_to_grow }

pub fn Diary.days_of(self, care: Care) -> Int {
  List.filled_by(@age, past => @care_on(past + 1)).count(given => given == care)
}

// Adds a day in place of what was planned for it, unless the snail is fully grown.
pub fn Diary.add(edit self, care: Care) {
  claim @age == min(old @age + 1, days_to_grow)
  claim if old @age < days_to_grow { @care_on(@age) == care }
  claim every day in 0..=old @age { @care_on(day) == (old self).care_on(day) }
  claim every day in @age + 1..=360 { @care_due(day) == (old self).care_due(day) }

  if @is_full() { return }
  @age += 1
  _ = @plan.swap_remove(@age)
  if care != :graze { @disturbances[@age] = care }
}

// Keeps to the plan for this many days, or until the snail is fully grown.
pub fn Diary.follow(edit self, days: Int) {
  claim @age == (old @age + days).clamp(old @age, days_to_grow)
  claim @keeps_plan(old self)

  for _ in 0..days { @add(@care_due(@age + 1)) }
}

pub type Interval = Int where 1 <= it <= days_to_grow

// One kind of care, on the first day and each interval after it, up to and including the last day.
pub data Routine {
  care: Care = :graze,
  interval: Interval = 1,
  first: Day = 1,
  last: Day = days_to_grow,
}

// Planning this clears a plan, since it puts every unprinted day back to grazing.
pub const all_grazing = Routine { care: :graze, interval: 1, first: 1, last: days_to_grow }

pub fn Routine.falls_on(self, day: Int) -> Bool {
  claim result == (day <= @last and any times in 0..360 { day == @first + times * @interval })

  @first <= day <= @last and (day - @first) % @interval == 0
}

// Whether this is the earlier diary, with the routine's care on just its unprinted days.
pub spec fn Diary.adds_routine(self, earlier: Diary, routine: Routine) -> Bool {
  @age == earlier.age and every day in 1..=360 {
    @care_due(day)
      == if day > @age and routine.falls_on(day) { routine.care } else { earlier.care_due(day) }
  }
}

// Returns how many days it planned.
pub fn Diary.plan_routine(edit self, routine: Routine) -> Int {
  claim @adds_routine(old self, routine)
  claim identical(@disturbances, old @disturbances)
  claim result == range_list(@age + 1, 361).count(day => routine.falls_on(day))
  claim if result == 0 { identical(self, old self) }

  var planned = 0
  for day in @age + 1..=days_to_grow {
    invariant every other in 1..=360 {
      @care_due(other)
        == if @age < other < day and routine.falls_on(other) {
          routine.care
        } else {
          (old self).care_due(other)
        }
    }

    if not routine.falls_on(day) { continue }
    @plan_day(day, routine.care)
    planned += 1
  }

  planned
}

fn Diary.plan_day(edit self, day: Int, care: Care) {
  proved require @age < day <= days_to_grow

  if care == :graze { _ = @plan.swap_remove(day) } else { @plan[day] = care }
}

// One change to a plan, as the diary was on each side of it.
pub data Change { before: Diary, after: Diary }

fn Change.alters(self, day: Int) -> Bool { @before.care_due(day) != @after.care_due(day) }

pub fn Change.days_altered(self, through: Age = days_to_grow) -> Int {
  claim (result == 0) == every day in 1..=through { @after.care_due(day) == @before.care_due(day) }

  List.filled_by(through, past => past + 1).count(day => @alters(day))
}

// Whether this is the earlier diary, with the old care back on just those unprinted days that still
// had the care that the change left.
pub spec fn Diary.takes_back(self, earlier: Diary, change: Change) -> Bool {
  @age == earlier.age and every day in 1..=360 {
    @care_due(day)
      == if day > @age and earlier.care_due(day) == change.after.care_due(day) {
        change.before.care_due(day)
      } else {
        earlier.care_due(day)
      }
  }
}

// Returns how many days it gave different care.
pub fn Diary.undo(edit self, change: Change) -> Int {
  claim @takes_back(old self, change)

  // It never touches a printed day, one that the change left alone, or one that has other care now.
  claim every day in 1..=360 {
    due = (old self).care_due(day)
    if day <= @age or not change.alters(day) or due != change.after.care_due(day) {
      @care_due(day) == due
    }
  }

  claim identical(@disturbances, old @disturbances)
  claim result == range_list(@age + 1, 361).count(day => @care_due(day) != (old self).care_due(day))
  claim if result == 0 { identical(self, old self) }

  var restored = 0
  for day in @age + 1..=days_to_grow {
    invariant restored
      == range_list(@age + 1, day).count(other => (old self).is_undoable(change, other))
    invariant every other in 1..=360 {
      @care_due(other)
        == if @age < other < day and (old self).care_due(other) == change.after.care_due(other) {
          change.before.care_due(other)
        } else {
          (old self).care_due(other)
        }
    }

    if not @is_undoable(change, day) { continue }
    @plan_day(day, change.before.care_due(day))
    restored += 1
  }

  proof count_same(
    range_list(@age + 1, 361),
    day => (old self).is_undoable(change, day),
    day => @care_due(day) != (old self).care_due(day),
  )

  restored
}

// Whether the change altered this day, and the day still has the care that the change gave it. Any
// other care was planned in another window, whose change stays.
fn Diary.is_undoable(self, change: Change, day: Int) -> Bool {
  change.alters(day) and @care_due(day) == change.after.care_due(day)
}
