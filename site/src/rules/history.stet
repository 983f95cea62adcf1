// The changes of plan that one window has made, and can still undo. They aren't saved.
import ./diary { Age, Change, Diary, Routine }
import ./refusal { Refusal }
import ./snail { keeping_plan_prints_forecast }
import ./tank { Tank }

// Each snail's id has its changes, with the oldest first.
pub type History { changes: Map<Int, List<Change>> = Map() }

pub fn History.new() -> History { History {} }

pub spec fn History.of(self, id: Int) -> List<Change> { @changes.get(id) else [] }

pub fn History.last(self, id: Int) -> Change? {
  claim result == @of(id).last()

  (try @changes.get(id)).last()
}

// Planning that left every day's care as it was isn't a change.
pub fn History.record(edit self, id: Int, change: Change) {
  spec earlier = (old self).of(id)
  claim @of(id) == if change.after.keeps_plan(change.before) { earlier } else { earlier + [change] }
  claim every other: Int { other == id or @of(other) == (old self).of(other) }

  if change.days_altered() > 0 { @changes.get_or_insert(id, []).push(change) }
}

pub fn History.forget_last(edit self, id: Int) {
  spec earlier = (old self).of(id)
  claim @of(id) == earlier[..max(earlier.size - 1, 0)]
  claim every other: Int { other == id or @of(other) == (old self).of(other) }

  if edit @changes.get(id) is some(changes) { _ = changes.pop() }
}

spec fn planned_directly(tank: Tank, id: Int, routine: Routine) -> (Tank, Int) fails Refusal {
  var changed = tank
  planned = changed.plan(id, routine)
  (changed, planned)
}

// Plans a routine, and returns how many days it planned, with the change that it made.
pub fn plan(edit tank: Tank, id: Int, routine: Routine) -> (Int, Change) {
  claim never panics
  claim if planned_directly(old tank, id, routine) returns direct {
    succeeds and identical(tank, direct.0) and result.0 == direct.1
  } else {
    fails and identical(tank, old tank)
  }

  claim every at, was in old tank.snails {
    if was.id == id and succeeds {
      identical(result.1.before, was.diary) and identical(result.1.after, tank.snails[at].diary)
    }
  }

  before = diary_of(tank, id)
  planned = tank.plan(id, routine)
  (planned, Change { before, after: diary_of(tank, id) })
}

fn diary_of(tank: Tank, id: Int) -> Diary { tank.get(id)?.diary else fail Refusal.gone_before_plan }

// Says how many days an undo gave different care, and why it left any others that the change
// altered.
pub fn describe_undo(change: Change, restored: Int, age: Age) -> Text {
  printed = change.days_altered(through: age)
  var words = "Undo changed {restored.with_noun("day", "days")}."
  if printed > 0 { words += " Printed days stay as they are." }
  if restored + printed < change.days_altered() { words += " Another window's changes stay." }
  words
}

spec fn after_planning(tank: Tank, id: Int, routine: Routine) -> (Tank, Change)? {
  var changed = tank
  (_, change) = plan(edit changed, id, routine) catch _ { return none }
  (changed, change)
}

spec fn after_undoing(tank: Tank, id: Int, change: Change) -> Tank? {
  var changed = tank
  _ = changed.undo(id, change) catch _ { return none }
  changed
}

// A change that's undone straight away leaves the forecast as it was, cell for cell.
pub proof fn undoing_restores_forecast(tank: Tank, at: Size, routine: Routine, day: Age) {
  require at < tank.snails.size

  spec was = tank.snails[at]
  claim if after_planning(tank, was.id, routine) is some((planned, change))
      and after_undoing(planned, was.id, change) is some(undone) {
    undone.snails[at].diary.keeps_plan(was.diary)
      and undone.snails[at].forecast().shell().rows[day] == was.forecast().shell().rows[day]
  }

  if after_planning(tank, was.id, routine) is some((planned, change))
      and after_undoing(planned, was.id, change) is some(undone) {
    now = undone.snails[at]
    prove planned.snails[at].id == was.id
    prove identical(change.before, was.diary) and identical(change.after, planned.snails[at].diary)
    prove change.after.adds_routine(was.diary, routine)
    prove now.diary.takes_back(change.after, change)
    prove now.diary.keeps_plan(was.diary)
    prove now.egg == was.egg
    keeping_plan_prints_forecast(was, now.forecast(), day)
  }
}
