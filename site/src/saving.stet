// The saved tank, which every window shares, and the one way to change it.
//
// A browser can be slow to tell one window what another has saved, but its locks are never out of
// date. So a window that replaces a tank takes a lock that's named for that tank, and keeps it
// until the news has long since spread. A window that can't get the lock knows that it's behind.
import storage
import widgets/toasts
import ./locks
import ./recovery
import ./rules/tank { Tank }

const retry_interval = 20ms
const patience = 3s

const still_saving =
  "Another window is still saving your snails, so that wasn't done. Please try again."

const still_loading =
  "Your saved snails haven't loaded yet, so that wasn't done. Try again, or reload the page."

// The area :unsent outlasts a crash. Earlier releases saved in :local, which is now only read.
live old_save = storage.slot("tank", Tank())
live saved = storage.slot("tank", @old_save.value, area: :unsent)
pub live has_old_save = @old_save.found is not none

pub live is_save_unreadable =
  @saved.is_unreadable or (@saved.found is none and @old_save.is_unreadable)

pub live tank = @saved.value

// This window's changes that are still to be made, in the order that they were asked for.
var line = List<Int>()
var next_in_line = 0

// Changes the tank as it was last saved. If that tank doesn't arrive in time, this changes nothing,
// tells the person, and returns none. If the tank refuses the change, this fails with its reason.
pub fn change<R: Owned + Copy, E>(make_change: pure fn(edit Tank) -> R fails E) -> R? fails E {
  await change_with(() => (), (tank, _) => make_change(edit tank))
}

// The same, for a change that depends on this window's earlier ones. It's handed what look_up gives
// once those are all done.
pub fn change_with<T: Owned + Copy, R: Owned + Copy, E>(
  look_up: readonly fn() -> T,
  make_change: pure fn(edit Tank, T) -> R fails E,
) -> R? fails E {
  (place, deadline) = (@next_in_line, Clock.monotonic() + patience)
  @next_in_line += 1
  @line.push(place)
  on_exit(() => @line.retain(other => other != place))
  await until @line.first() == place

  found = look_up()
  loop {
    attempt = await change_unless_behind(tank => make_change(edit tank, found))
    if attempt is some(outcome) { return outcome }
    if Clock.monotonic() >= deadline { break }
    await sleep(retry_interval)
  }

  toasts.show(if recovery.is_over { still_saving } else { still_loading }, kind: :error)
  none
}

fn change_unless_behind<R: Owned + Copy, E>(make_change: pure fn(edit Tank) -> R fails E) -> R?
    fails E {
  if not recovery.is_over { return none }
  @saved.read_again()
  name = lock_name()

  // A tank that wasn't replaced after all has to be left for the next change.
  on_exit(() => if lock_name() == name { locks.let_go(name) })
  if not await locks.try_to_take(name) { return none }
  @saved.read_again()
  if lock_name() != name { return none }
  @saved.change(make_change)
}

// The name has to keep this form, since a window on an earlier release takes the same locks.
fn lock_name() -> Text {
  progress = @tank.progress()
  "tank {progress.hatched} {progress.released} {progress.days} {progress.plan_changes}"
}
