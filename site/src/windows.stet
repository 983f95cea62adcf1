// Pauses a growing snail when the person turns to another window of this page.
//
// A day can't be taken back, and saving one could keep another window waiting to save. So each
// window says when the person turns to it, and the others pause.
import page
import storage
import ./keeper

// The key has to keep its name, since a window on an earlier release listens to it too.
live signal = storage.slot("tab_in_use", "", shows_notice: false, on.outside_change: keeper.pause())

// The others only hear of a value that's new.
pub fn pause_others() { @signal.set(page.uuid()) }

task announce_arrivals {
  pause_others()
  loop {
    await Window.wait_for(["focus", "visibilitychange"])
    if Window.is_visible() { pause_others() }
  }
}

// Without storage the windows can't hear each other, so any turning away might be to one of them.
task pause_when_left {
  run while @signal.has_failed

  loop {
    await Window.wait_for(["blur"])
    keeper.pause()
  }
}
