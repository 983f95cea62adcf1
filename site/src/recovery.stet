// After a crash the page opens on an older tank, and Stet puts the last one back a moment later.
// Whichever is written second replaces the other, so nothing may be saved until that's over.
import ./locks

const lock_name = "recovering"

// Stet gives up on the browser's database after 20 seconds, and doesn't say that it has.
const longest_to_trust = 15s

pub var is_over = false

task wait_for_recovery {
  began = Clock.monotonic()

  // Nothing announces that there was no crash, but a request for any file waits behind the
  // recovery. Stet's guides don't promise that, so test/crash.py checks it.
  await locks.share(lock_name, () => _ = await Storage.get_file("none"))
  if Clock.monotonic() - began > longest_to_trust { return }

  // A slower window that opened with this one may have yet to put the same tank back.
  while await locks.is_held(lock_name) { await sleep(20ms) }
  @is_over = true
}
