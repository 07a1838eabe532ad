// A slot whose changes outlast full storage, and whatever other tabs save. A plain slot that has
// failed to save never does so again if another tab has saved meanwhile.
import json { Json }
import storage

// `key` and `default` are the slot's own. It calls `merge(saved_now, last_tried, saved_then)`,
// which has to return `saved_now` if this tab has nothing to add, or tabs would go on saving in
// turn.
pub helper merging_slot<T: Json + Copy + Owned + Equal>(
  slot: storage.slot<T>,
  key: Str,
  default: T,
  merge: fn(T, T, T) -> T,
) {
  // The value that this tab last tried to save, whether or not there was room.
  var last_tried = default

  // What storage held just after that try. Whatever differs from this now is another tab's doing.
  var saved_then = default

  // Two tabs that save at the same moment can overwrite each other, and neither save fails.
  live other_tabs = storage.watch(key, on.outside_change: save_again())

  // What has been overwritten mustn't vanish for the moment before it's saved again.
  pub live value = if slot.found is some(found) and not slot.has_failed {
    with_own_changes(found)
  } else {
    slot.value
  }

  pub fn change<R: Owned>(make_change: fn(edit T) -> R) -> R {
    saved_now = read_saved()
    var next = with_own_changes(saved_now)
    result = make_change(edit next)
    write(next, saved_now)
    result
  }

  // This is a change like any other, which adds whatever a backup has that the slot has lost.
  pub fn merge_in(backup: T) {
    restored = merge(slot.value, backup, default)
    if restored != slot.value { change(it => it = merge(it, backup, default)) }
  }

  // Saves those of this tab's changes that had no room, or that another tab has overwritten.
  pub fn save_again() {
    saved_now = read_saved()
    next = with_own_changes(saved_now)
    if slot.has_failed or next != saved_now { write(next, saved_now) }
  }

  fn with_own_changes(saved_now: T) -> T {
    if saved_now == @saved_then { @last_tried } else { merge(saved_now, @last_tried, @saved_then) }
  }

  fn read_saved() -> T {
    if slot.has_failed {
      text = Storage.get(:local, key) else return default
      return json.try_decode<T>(text) else default
    }

    slot.read_again()

    // A player who clears the site's data doesn't want it put back.
    if slot.found is none { (@last_tried, @saved_then) = (default, default) }
    slot.value
  }

  fn write(take next: T, take saved_now: T) {
    slot.set(next)
    @saved_then = if slot.has_failed { saved_now } else { next }
    @last_tried = next
  }

  // Room can come with no move to follow it.
  task keep_retrying {
    run while slot.has_failed

    loop {
      await sleep(2s)
      save_again()
    }
  }

  task save_on_leaving {
    loop {
      await Window.wait_for(["pagehide"])
      save_again()
    }
  }
}
