// A killed browser can lose a minute of a slot's saves, but not a file that has been stored. So a
// file keeps a copy of what the slot has saved.
import json { Json }
import storage

// `on.read` is given the copy that was there as the page opened.
pub helper of<T: Json + Copy + Owned + Equal>(slot: storage.slot<T>, key: Str, on.read: T) {
  var has_been_read = false

  task read {
    loop {
      match await Storage.get_file(key) {
        :found(file) => {
          if await Files.read_text(file) is some(text) and json.try_decode<T>(text) is some(value) {
            on.read(value)
          }

          break
        }
        :missing => break
        :failed(_) => await sleep(2s)
      }
    }

    @has_been_read = true
  }

  // Until it has been read, the file may hold the only trace of a moth.
  task write {
    run while @has_been_read and not slot.has_failed
    restart on slot.value

    file = Files.from_bytes(key, "application/json", json.encode(slot.value))
    while not await Storage.set_file(key, file) { await sleep(2s) }
  }
}
