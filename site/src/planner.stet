// Changes the plan of the snail on show, and says how that went.
import widgets/toasts
import ./keeper
import ./rules/care { Care }
import ./rules/diary { Routine }
import ./rules/typed
import ./saving

pub data Report { words: Text, is_refusal: Bool = false }

pub var report: Report? = none

task start_afresh {
  restart on keeper.snail.id

  @report = none
}

pub action plan_routine(care: Care, interval: Text, first: Text, last: Text) {
  overlap if running

  id = start_planning()
  routine = typed.read_routine(care, interval, first, last) catch mistake {
    return refuse(id, mistake.words)
  }

  planned = await save(id, routine) else return
  tell(id, Report { words: "The routine planned {planned.with_noun("day", "days")}." })
}

// Returns the id of the snail that's being planned for.
pub fn start_planning() -> Size {
  keeper.pause()
  @report = none
  keeper.snail.id
}

// Returns how many days were planned, or else says why none could be.
fn save(id: Size, routine: Routine) -> Int? {
  planned = try await saving.change(tank => tank.plan(id, routine))
  if keeper.find(id) is none {
    refuse(id, "That snail has left the tank.")
  } else if planned is none {
    refuse(id, "This tank has no room to record another change of plan.")
  }

  planned
}

fn refuse(id: Size, words: Str) { tell(id, Report { words, is_refusal: true }) }

// By the time that a change is made, the snail's plan may no longer be on show.
fn tell(id: Size, report: Report) {
  if id == keeper.snail.id and not keeper.snail.is_grown() {
    @report = report
  } else {
    toasts.show(report.words, kind: if report.is_refusal { :error } else { :info })
  }
}
