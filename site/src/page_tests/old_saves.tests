// What earlier versions of the page saved still opens.
import json
import test_tabs { BrowserTab, css, open_blank_tab, open_tab }
import ./support/player { go_to, nudge_times, play, solve_first }
import ./support/saves { eye_id, json_for_eye, save_wild }
import ./support/screen {
  eye_at_first, framed_stars, line_of, named, nudge_words, open_name, shows_notice, squares,
  table_of,
}

with test_tabs

test "a moth from before there were stars stays, and making it again earns none" {
  tab = open_tab("/")
  tab.store(:local, "notebook", json_for_eye("drawings", `[".####.../##.#####/.####..."]`))
  tab.reload()
  expect framed_stars(tab) == "-"
  solve_first(tab)
  expect tab.count(css(".hatching")) == 1 and tab.count(css(".star")) == 0
}

test "a step from before there was Start over still shows, and can be started over" {
  tab = open_tab("/")
  nudge_times(tab, 2)
  saved = tab.stored(:local, "scorecards") else panic("the nudges are saved")
  older = saved.replace(`,"restarts":0,"nudged_since_restart":[]`, "")
  expect not older.contains("restart")
  tab.store(:local, "scorecards", older)
  tab.reload()
  expect nudge_words(tab).starts_with("Step 2 of 3")
  tab.click("Start over")
  expect table_of(tab) == eye_at_first
}

// These are the texts that the page saved before it kept backups and times.
fn save_as_before_backups(tab: BrowserTab) {
  plume = json.encode(named("C4 D4 D5 E5 F5 D3 E3 F3 G3 F4 G5 J4 I4 H4 G4"))
  nudged = json.encode(named("G8 H8 F9 G9 H9 F7 F8 E7 D6 D7 G7 H7 I7 J6 J7"))
  rest = `"was_asked":false,"restarts":0,"nudged_since_restart":[]}`
  (eye, noon) = (json.quote(eye_id) + ":", `".##/### .##/.#./##. .#/.#/.#/##":`)
  eye_card = `{"starred":[` + plume + `],"nudged":[],` + rest
  noon_card = `{"starred":[],"nudged":[` + "{nudged},{nudged}]," + rest
  facing = `{"facing":{"turns":0,"is_flipped":false},"at":`
  poses = [`{"x":6,"y":8}}`, `{"x":12,"y":1}}`, `{"x":1,"y":12}}`].map(at => facing + at).join(",")
  pins = `"pins":{` + noon + `{"slant":"upright","offset":12}}}`
  tab.store(:local, "notebook", `{"drawings":{` + eye + `[".####.../##.#####/.####..."]}}`)
  tab.store(:local, "scorecards", `{"cards":{` + "{eye}{eye_card},{noon}{noon_card}" + "}}")
  tab.store(:local, "desk", `{"open":24,"poses":{` + "{noon}[{poses}]}," + pins)
  save_wild(tab, [".#./##./.##/.#. ##../.###/...# ###/.##: ..b../.bba./.baa./bb.aa/.cca./.ccc."])
}

test "a save from before there were backups opens, and its star outlasts help that's saved late" {
  set_time_limit(2m)
  tab = open_blank_tab()
  save_as_before_backups(tab)
  tab.visit("/")
  expect open_name(tab) == "Wild 1" and not shows_notice(tab)
  go_to(tab, "Noon")
  expect tab.has_text(css(".nudge"), "Step 2 of 3") and squares(tab, "Coral") == "G8 H8 F9 G9 H9"
  expect line_of(tab).starts_with("pinned")
  other = open_tab("/")
  go_to(tab, "Eye")
  tab.set_storage_full(true)
  play(tab, "Gold", "up left left left left w")
  tab.set_storage_full(false)
  other.click("Nudge me")
  tab.reload()
  go_to(tab, "Eye")
  expect tab.texts(css(".frame .name")) == ["Amber Plume"] and framed_stars(tab) == "*"
}
