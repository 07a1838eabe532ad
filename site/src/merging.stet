// A slot whose changes outlast full storage, and whatever other tabs save. A plain slot that has
// failed to save never does so again if another tab has saved meanwhile.
import json { Json }
import storage

// `key` and `default` are the slot's own. `merge` is given what's saved now, what this tab last
// tried to save, and what storage held after that try. If this tab has nothing to add, it has to
// return what's saved, or tabs would go on saving in turn.
pub helper merging_slot<T: Json + Copy + Owned + Equal>(
  slot: storage.slot<T>,
  key: Str,
  default: T,
  merge: fn(T, T, T) -> T,
) {
  var own = default
  var base = default

  // Two tabs that save at the same moment can overwrite each other, and neither save fails.
  live other_tabs = storage.watch(key, on.outside_change: save_what_is_missing())

  // What has been overwritten mustn't vanish for the moment before it's saved again.
  pub live value = if slot.found is some(found) and not slot.has_failed {
    with_own_changes(found)
  } else {
    slot.value
  }

  pub fn change<R: Owned>(make_change: fn(edit T) -> R) -> R {
    saved = read_saved()
    var next = with_own_changes(saved)
    result = make_change(edit next)
    slot.set(next)
    @base = if slot.has_failed { saved } else { next }
    @own = next
    result
  }

  // Adds whatever an earlier copy has that the slot has lost.
  pub fn restore(earlier: T) {
    restored = merge(slot.value, earlier, default)
    if restored != slot.value { change(it => it = merge(it, earlier, default)) }
  }

  pub fn retry() {
    if slot.has_failed {
      change(_ => {})
    }
  }

  fn save_what_is_missing() {
    saved = read_saved()
    if slot.has_failed or with_own_changes(saved) != saved {
      change(_ => {})
    }
  }

  fn with_own_changes(saved: T) -> T {
    if saved == @base { @own } else { merge(saved, @own, @base) }
  }

  fn read_saved() -> T {
    if slot.has_failed {
      text = Storage.get(:local, key) else return default
      return json.try_decode<T>(text) else default
    }

    slot.read_again()

    // A player who clears the site's data doesn't want it put back.
    if slot.found is none { (@own, @base) = (default, default) }
    slot.value
  }

  // Room can come with no move to follow it.
  task keep_retrying {
    run while slot.has_failed

    loop {
      await sleep(2s)
      retry()
    }
  }

  task save_on_leaving {
    loop {
      await Window.wait_for(["pagehide"])
      save_what_is_missing()
    }
  }
}
