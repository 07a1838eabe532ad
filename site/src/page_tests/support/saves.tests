// What the browser has saved, for the page tests.
import json
import test_tabs { BrowserTab, open_blank_tab }

// Eye's progress is saved under this. It's written out, since old saves rely on it.
pub const eye_id = "##../.### ####/..#. ...#/####"

// A wild puzzle that has Eye's pieces, and has lost all but the last of its three answers.
pub const eye_with_one_answer = "{eye_id}: .b.../bbbb./.cccc/.aa.c/..aaa"

// Saved text with an entry for Eye alone, as in `{"cards": {ID: ENTRY}}`.
pub fn json_for_eye(field: Str, entry: Str) -> Text {
  "\{{json.quote(field)}: \{{json.quote(eye_id)}: {entry}}}"
}

// Replaces the saved wild puzzles, as another tab would.
pub fn save_wild(tab: BrowserTab, lines: List<Text>) {
  tab.store(:local, "wild", `{"lines": ` + json.encode(lines) + "}")
}

pub fn all_stored(tab: BrowserTab) -> Map<Text, Text?> {
  Map.of(tab.stored_keys(:local), key => (key, tab.stored(:local, key)))
}

// A killed browser's local storage goes back to how it was at some earlier time.
pub fn crash(tabs: [BrowserTab], on_disk: Map<Text, Text?>) {
  for tab in tabs { tab.close() }

  blank = open_blank_tab()
  for key in blank.stored_keys(:local) { blank.store(:local, key, on_disk.get(key) else none) }
}
