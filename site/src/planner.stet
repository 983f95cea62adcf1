// Changes the plan of the snail on show, and says how that went.
import widgets/dialog
import widgets/toasts
import ./keeper
import ./rules/care { Care }
import ./rules/diary { Routine, all_grazing, days_to_grow }
import ./rules/history { History }
import ./rules/typed
import ./saving
import ./screens

pub data Report { words: Text, is_refusal: Bool = false }

pub var report: Report? = none

// The day is kept as it was typed, so that a bad one can be refused in words.
pub var day_text = ""
pub live chosen_day = typed.read_day(@day_text)

var changes = History()
pub live can_undo = @changes.last(keeper.snail.id) is not none

task start_afresh {
  restart on keeper.snail.id

  (@day_text, @report) = ("", none)
}

pub fn type_day(text: Str) {
  _ = start_planning()
  @day_text = text
}

// Asking about a printed cell isn't planning, so it leaves the snail growing.
pub fn pick_day(day: Int) {
  if day > keeper.snail.diary.age { keeper.pause() }
  (@day_text, @report) = ("{day}", none)
}

// With no day chosen, either step goes to the first that can be planned.
pub fn step_day(step: Int) {
  first = min(keeper.snail.diary.age + 1, days_to_grow)
  day = @chosen_day.map(chosen => (chosen + step).clamp(first, days_to_grow)) else first
  type_day("{day}")
}

pub action plan_day(care: Care) {
  overlap if running

  id = start_planning()
  day = @chosen_day else return refuse(id, "The day has to be a whole number from 1 to 360.")
  if await save(id, Routine { care, first: day, last: day }) == 0 {
    refuse(id, "Day {day} is already printed, so it can't be planned.")
  }
}

pub action offer_to_clear() {
  overlap if running

  id = start_planning()
  question = "Clear {keeper.snail.name()}'s plan?"
  detail = "Every unprinted day goes back to grazing. The printed rows stay."
  if not await dialog.confirm(question, detail, accept: "Clear it", is_destructive: true) { return }
  if await save(id, all_grazing) is not none {
    tell(id, Report { words: "Every unprinted day is now grazing." })
  }
}

pub action plan_routine(care: Care, interval: Text, first: Text, last: Text) {
  overlap if running

  id = start_planning()
  routine = typed.read_routine(care, interval, first, last) catch mistake {
    return refuse(id, mistake.words)
  }

  planned = await save(id, routine) else return
  tell(id, Report { words: "The routine planned {planned.with_noun("day", "days")}." })
}

pub action undo() {
  overlap if running

  id = start_planning()

  // The change is looked up only when its turn comes, since earlier presses may still be waiting.
  outcome = await saving.change_with(
    () => @changes.last(id),
    (tank, last) => last.map(change => tank.undo(id, change)),
  ) catch refusal {
    return refuse(id, refusal.words)
  }

  // There's nothing to say if it wasn't saved, or if an earlier press has undone the last change.
  some(some(restored)) = outcome else return
  change = @changes.last(id) else panic("it has just been undone")
  @changes.forget_last(id)
  snail = keeper.find(id) else panic("its plan has just been undone")
  tell(id, Report { words: history.describe_undo(change, restored, snail.diary.age) })
}

// Returns the id of the snail that's being planned for.
pub fn start_planning() -> Size {
  keeper.pause()
  @report = none
  keeper.snail.id
}

// Returns how many days were planned, or else says why none could be.
fn save(id: Size, routine: Routine) -> Int? {
  outcome = await saving.change(tank => history.plan(edit tank, id, routine)) catch refusal {
    refuse(id, refusal.words)
    return none
  }

  (planned, change) = try outcome
  @changes.record(id, change)
  planned
}

fn refuse(id: Size, words: Str) { tell(id, Report { words, is_refusal: true }) }

// By the time that a change is made, the snail's plan may no longer be on show.
fn tell(id: Size, report: Report) {
  if screens.screen == :tank and id == keeper.snail.id and not keeper.snail.is_grown() {
    @report = report
  } else {
    toasts.show(report.words, kind: if report.is_refusal { :error } else { :info })
  }
}
