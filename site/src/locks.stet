// Named locks, which all of this browser's windows see. Only one window at a time can take each.
import browser

const hold_time = 1m

var held = Set<Text>()

// Returns false if another window has the lock. Otherwise it's held for a minute, or until let_go.
pub fn try_to_take(name: Text) -> Bool {
  hold(name)
  await until @held.has(name) or not hold.running_for(name)
  @held.has(name)
}

pub fn let_go(name: Text) { hold.stop_for(name) }

// Holds a lock while doing some work, along with any other windows that are sharing it.
pub fn share(name: Str, work: fn()) {
  _ = await navigator.locks.request(name, LockOptions(mode: :shared), _ => await work()) catch _ {
    await work()
    return
  }
}

pub fn is_held(name: Str) -> Bool {
  locks = await navigator.locks.query() catch _ { return false }
  (locks.held else []).any(lock => lock.name == name)
}

action hold(name: Text) {
  restart if running for name

  _ = await navigator.locks.request(name, LockOptions(if_available: true), lock => {
    if lock is not none { await keep(name) }
  }) catch _ {
    // A site on plain http has no locks, nor has one that's refused storage. It has to do without.
    await keep(name)
    return
  }
}

fn keep(name: Text) {
  @held.add(name)
  on_exit(() => @held.swap_remove(name))
  await sleep(hold_time)
}
