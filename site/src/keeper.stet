// The page's state: the tank, which snail is on show, and whether time is passing for it.
import widgets/toasts
import ./rules/care { Care }
import ./rules/diary { days_to_grow }
import ./rules/refusal { Refusal }
import ./rules/snail { Egg, Snail }
import ./rules/tank { Tank }
import ./saving

pub table Pace | label: Str | day_length: Duration {
  slow         | "Slow"     | 500ms
  steady       | "Steady"   | 125ms
  brisk        | "Brisk"    | 40ms
}

pub live tank = saving.tank
pub live snails = @tank.snails
pub live adults = @snails.filter(snail => snail.is_grown())

var chosen_id = @tank.newest().id

// If the chosen snail is released, here or in another window, the newest becomes the chosen one.
pub live snail = @tank.get(@chosen_id) else @tank.newest()

// The forecast begins with the rows that are printed, so its shell serves for those too.
pub live forecast = @snail.forecast()
pub live whole_shell = @forecast.shell()

// The snail on show is the chosen one, so no change to the other snails can displace it.
tested claim @snail.id == @chosen_id

task adopt_replacement {
  restart on @snail.id

  @chosen_id = @snail.id
}

// Time passes only for the snail that it was started for, and only while that one is on show.
var started_id: Int? = none
pub live is_growing = @started_id == @snail.id and not @snail.is_grown()
pub live is_waiting_to_start = @snail.diary.age == 0 and not @is_growing

pub var pace = Pace.steady

task pass_days {
  run while @is_growing

  await sleep(@pace.day_length)
  loop {
    // The next day is timed while this one is saved, so that saving doesn't slow the pace.
    _ = await all(() => pass_day(), () => sleep(@pace.day_length))
  }
}

fn pass_day() {
  id = @snail.id
  if Window.is_visible() and await saving.change(tank => tank.follow(id, 1)) is none { pause() }
}

pub fn find(id: Int) -> Snail? { @tank.get(id) }

pub fn choose(id: Size) {
  if id != @snail.id { pause() }
  @chosen_id = id
}

pub fn grow() { @started_id = @snail.id }

pub fn pause() { @started_id = none }

pub action finish() {
  overlap if running

  await tend((tank, id) => tank.follow(id, days_to_grow))
}

pub action give(care: Care) {
  overlap if running

  await tend((tank, id) => tank.care_for(id, care))
}

// Gives days to the snail on show. The last saved tank may be further on than the one that's shown,
// so this says if that snail can't have any.
fn tend(give_days: pure fn(edit Tank, Int)) {
  id = @snail.id
  _ = await saving.change(tank => {
    tank.check_can_grow(id)
    give_days(edit tank, id)
  }) catch refusal {
    return announce(refusal)
  }
}

// Returns false, and says why, if the egg didn't hatch.
pub fn hatch(egg: Egg) -> Bool {
  hatchling = await saving.change(tank => tank.hatch(egg)) catch refusal {
    announce(refusal)
    return false
  }

  choose(hatchling else return false)
  true
}

fn announce(refusal: Refusal) { toasts.show(refusal.words, kind: :error) }

pub fn release(id: Int) { _ = await saving.change(tank => tank.release(id)) }

pub fn set_pace(pace: Pace) { @pace = pace }
