// The page's state: the saved tank, which snail is on show, and whether time is passing for it.
import page
import storage
import ./rules/care { Care }
import ./rules/diary { Routine, days_to_grow }
import ./rules/snail { Egg, Snail }
import ./rules/tank { Tank }

pub table Pace | label: Str | day_length: Duration {
  slow         | "Slow"     | 500ms
  steady       | "Steady"   | 125ms
  brisk        | "Brisk"    | 40ms
}

// The area :unsent outlasts a crash. Earlier releases saved in :local, which is now only read.
live old_save = storage.slot("tank", Tank())
live saved = storage.slot("tank", @old_save.value, area: :unsent)
pub live has_old_save = @old_save.found is not none

pub live is_save_unreadable =
  @saved.is_unreadable or (@saved.found is none and @old_save.is_unreadable)

pub live tank = @saved.value
pub live snails = @tank.snails
pub live adults = @snails.filter(snail => snail.is_grown())

var chosen_id = @tank.newest().id

// If the chosen snail is released, here or in another tab, the newest becomes the chosen one.
pub live snail = @tank.get(@chosen_id) else @tank.newest()
pub live shell = @snail.shell()

// The snail on show is the chosen one, so no change to the other snails can displace it.
tested claim @snail.id == @chosen_id

task adopt_replacement {
  restart on @snail.id

  @chosen_id = @snail.id
}

// Time passes only for the snail that it was started for, and only while that one is on show.
var started_id: Int? = none
pub live is_growing = @started_id == @snail.id and not @snail.is_grown()
pub live is_waiting_to_start = @snail.diary.age == 0 and not @is_growing

// A growing snail is saved every day, which could overwrite what's just been done in another tab.
// So each tab says when the person turns to it, and the others pause.
var tab_id = page.uuid()
live tab_in_use = storage.slot("tab_in_use", "", shows_notice: false, on.outside_change: pause())

pub var pace = Pace.steady
pub var routine = Routine {}

task pass_days {
  run while @is_growing

  loop {
    await sleep(@pace.day_length)
    if Window.is_visible() { follow_routine(1) }
  }
}

fn follow_routine(days: Int) {
  (id, orders) = (@snail.id, @routine)
  @saved.change(tank => tank.follow(id, orders, days))
}

pub fn find(id: Int) -> Snail? { @tank.get(id) }

pub fn choose(id: Size) {
  if id != @snail.id { pause() }
  @chosen_id = id
}

pub fn grow() { @started_id = @snail.id }

pub fn pause() { @started_id = none }

pub fn pause_other_tabs() { @tab_in_use.set(@tab_id) }

pub fn finish() { follow_routine(days_to_grow) }

pub fn give(care: Care) {
  id = @snail.id
  @saved.change(tank => tank.care_for(id, care))
}

// Returns false if a parent has gone, as when another tab has only just released it, or if the tank
// is out of ids.
pub fn hatch(egg: Egg) -> Bool {
  id = @saved.change(tank => tank.hatch(egg)) else return false
  choose(id)
  true
}

pub fn release(id: Int) { @saved.change(tank => tank.release(id)) }

pub fn set_pace(pace: Pace) { @pace = pace }

pub fn set_routine(routine: Routine) { @routine = routine }
