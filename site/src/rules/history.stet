// The changes of plan that one window has made, and can still undo. They aren't saved.
import ./diary { Age, Change, Routine }
import ./tank { Tank }

// Each snail's id has its changes, with the oldest first.
pub type History { changes: Map<Int, List<Change>> = Map() }

pub fn History.new() -> History { History {} }

pub spec fn History.of(self, id: Int) -> List<Change> { @changes.get(id) else [] }

pub fn History.last(self, id: Int) -> Change? {
  claim result == @of(id).last()

  (try @changes.get(id)).last()
}

// Planning that left every day's care as it was isn't a change.
pub fn History.record(edit self, id: Int, change: Change) {
  spec earlier = (old self).of(id)
  claim @of(id) == if change.after.keeps_plan(change.before) { earlier } else { earlier + [change] }
  claim every other: Int { other == id or @of(other) == (old self).of(other) }

  if change.days_altered() > 0 { @changes.get_or_insert(id, []).push(change) }
}

pub fn History.forget_last(edit self, id: Int) {
  spec earlier = (old self).of(id)
  claim @of(id) == earlier[..max(earlier.size - 1, 0)]
  claim every other: Int { other == id or @of(other) == (old self).of(other) }

  if edit @changes.get(id) is some(changes) { _ = changes.pop() }
}

// Plans a routine, and returns how many days it planned, with the change that it made.
pub fn plan(edit tank: Tank, id: Int, routine: Routine) -> (Int, Change)? {
  before = (try tank.get(id)).diary
  planned = try tank.plan(id, routine)
  (planned, Change { before, after: (try tank.get(id)).diary })
}

// Says how many days an undo gave different care, and why it left any others that the change altered.
pub fn describe_undo(change: Change, restored: Int, age: Age) -> Text {
  printed = change.days_altered(through: age)
  var words = "Undo changed {restored.with_noun("day", "days")}."
  if printed > 0 { words += " Printed days stay as they are." }
  if restored + printed < change.days_altered() { words += " Another window's changes stay." }
  words
}
