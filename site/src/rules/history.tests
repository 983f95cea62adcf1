import json
import ./care { Care }
import ./diary { all_grazing }

type Step = plan(Routine) | clear | undo | grow(u8) | tend(Care)

// Each step is for Pip, or if its Bool is true, for a hatchling.
type Steps = List<(Bool, Step)> where it.size <= 30

// A plain model of one snail, which keeps a whole copy of its 360 days for each change.
data Notebook { age: Int, days: List<Care>, earlier: List<List<Care>> = [] }

fn Notebook.plan(edit self, routine: Routine) {
  before = copy @days
  var day: Int = routine.first
  while day <= routine.last {
    if day > @age { @days[day - 1] = routine.care }
    day += routine.interval
  }

  if @days != before { @earlier.push(before) }
}

fn Notebook.undo(edit self) -> Int? {
  before = try @earlier.pop()
  var changed = 0
  for at in @age..360 {
    if @days[at] != before[at] { changed += 1 }
    @days[at] = before[at]
  }

  changed
}

fn days_of(tank: Tank, id: Int) -> List<Care> {
  List.filled_by(360, past => tank.snails[id].diary.care_due(past + 1))
}

test "undoing agrees with a stack of whole plans for each snail, as the snails grow" (
  steps: Steps,
) {
  var tank = Tank(), history = History()
  _ = tank.hatch(tank.lay_clutch(1, 2, 0)[0])
  var books = [
    Notebook { age: 150, days: days_of(tank, 5) },
    Notebook { age: 0, days: days_of(tank, 6) },
  ]

  // The last steps go back through whatever changes are left.
  for (is_hatchling, step) in steps + steps.map(((whose, _)) => (whose, Step.undo)) {
    id = if is_hatchling { 6 } else { 5 }
    edit book = books[id - 5]
    match step {
      :plan(_) | :clear => {
        routine = if step is :plan(given) { given } else { all_grazing }
        (_, change) = plan(edit tank, id, routine)
        history.record(id, change)
        book.plan(routine)
      }
      :undo => {
        restored = if history.last(id) is some(change) { tank.undo(id, change) } else { none }
        history.forget_last(id)
        expect restored == book.undo()
      }
      :grow(days) => {
        tank.follow(id, days)
        book.age = min(book.age + days, 360)
      }
      :tend(care) => {
        tank.care_for(id, care)
        if book.age < 360 { book.days[book.age] = care }
        book.age = min(book.age + 1, 360)
      }
    }

    expect [days_of(tank, 5), days_of(tank, 6)] == [books[0].days, books[1].days]
  }

  expect json.try_decode<Tank>(json.encode(tank)) == tank
}
