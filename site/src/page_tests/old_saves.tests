// What earlier versions of the page saved still opens, and they can read what this one saves.
import json
import test_tabs { BrowserTab, css, open_blank_tab, open_tab }
import ./support/player { go_to, nudge_times, play, solve_first }
import ./support/saves { eye_id, json_for_eye, save_wild }
import ./support/screen {
  eye_at_first, framed_stars, line_of, named, nudge_words, open_name, shows_notice, squares,
  table_of,
}

with test_tabs

const noon_id = ".##/### .##/.#./##. .#/.#/.#/##"

// These list their squares in the order that the page saves them.
const saved_amber_plume = "D7 E7 E8 F8 G8 E6 F6 G6 H6 G7 H8 K7 J7 I7 H7"
const saved_azure_plume = "D7 E7 E8 F8 G8 H6 G6 F6 E6 F7 H8 K7 J7 I7 H7"
const saved_azure_brocade = "G8 H8 F9 G9 H9 F7 F8 E7 D6 D7 G7 H7 I7 J6 J7"

// The end of a saved desk.
fn noon_at_step_two() -> Text {
  noon = json.quote(noon_id) + ":"
  facing = `{"facing":{"turns":0,"is_flipped":false},"at":`
  poses = [`{"x":6,"y":8}}`, `{"x":12,"y":1}}`, `{"x":1,"y":12}}`].map(at => facing + at).join(",")
  `"poses":{` + "{noon}[{poses}]}," + `"pins":{` + noon + `{"slant":"upright","offset":12}}}`
}

test "a moth from before there were stars stays, and making it again earns none" {
  tab = open_tab("/")
  tab.store(:local, "notebook", json_for_eye("drawings", `[".####.../##.#####/.####..."]`))
  tab.reload()
  expect framed_stars(tab) == "-"
  solve_first(tab)
  expect tab.count(css(".hatching")) == 1 and tab.count(css(".star")) == 0
}

test "a step from before there was Start over still shows, and can be started over" {
  tab = open_tab("/")
  nudge_times(tab, 2)
  saved = tab.stored(:local, "scorecards") else panic("the nudges are saved")
  older = saved.replace(`,"restarts":0,"nudged_since_restart":[]`, "")
  expect not older.contains("restart")
  tab.store(:local, "scorecards", older)
  tab.reload()
  expect nudge_words(tab).starts_with("Step 2 of 3")
  tab.click("Start over")
  expect table_of(tab) == eye_at_first
}

// These are the texts that the page saved before it kept backups and times.
fn save_as_before_backups(tab: BrowserTab) {
  plume = json.encode(named("C4 D4 D5 E5 F5 D3 E3 F3 G3 F4 G5 J4 I4 H4 G4"))
  nudged = json.encode(named(saved_azure_brocade))
  rest = `"was_asked":false,"restarts":0,"nudged_since_restart":[]}`
  (eye, noon) = (json.quote(eye_id) + ":", json.quote(noon_id) + ":")
  eye_card = `{"starred":[` + plume + `],"nudged":[],` + rest
  noon_card = `{"starred":[],"nudged":[` + "{nudged},{nudged}]," + rest
  tab.store(:local, "notebook", `{"drawings":{` + eye + `[".####.../##.#####/.####..."]}}`)
  tab.store(:local, "scorecards", `{"cards":{` + "{eye}{eye_card},{noon}{noon_card}" + "}}")
  tab.store(:local, "desk", `{"open":24,` + noon_at_step_two())
  save_wild(tab, [".#./##./.##/.#. ##../.###/...# ###/.##: ..b../.bba./.baa./bb.aa/.cca./.ccc."])
}

test "a save from before there were backups opens, and its star outlasts help that's saved late" {
  set_time_limit(2m)
  tab = open_blank_tab()
  save_as_before_backups(tab)
  tab.visit("/")
  expect open_name(tab) == "Wild 1" and not shows_notice(tab)
  go_to(tab, "Noon")
  expect tab.has_text(css(".nudge"), "Step 2 of 3") and squares(tab, "Coral") == "G8 H8 F9 G9 H9"
  expect line_of(tab).starts_with("pinned")
  other = open_tab("/")
  go_to(tab, "Eye")
  tab.set_storage_full(true)
  play(tab, "Gold", "up left left left left w")
  tab.set_storage_full(false)
  other.click("Nudge me")
  tab.reload()
  go_to(tab, "Eye")
  expect tab.texts(css(".frame .name")) == ["Amber Plume"] and framed_stars(tab) == "*"
}

// The scorecards in the form that's saved today. Eye has these stars, and Noon has been nudged
// three times and started over.
fn cards_text(stars: [Str], steps_in_noon: Int) -> Text {
  (moths, brocade) = (stars.map(star => named(star)), named(saved_azure_brocade))
  stamp = `{"at":"2027-01-08T12:00:00.000Z","moth":`
  eye = `{"starred":`
    + json.encode(moths)
    + `,"nudged":[],"was_asked":false,"restarts":0,"nudged_since_restart":[],"star_stamps":[`
    + moths.map(moth => stamp + json.encode(moth) + "}").join(",")
    + `],"help_stamps":[]}`
  noon = `{"starred":[],"nudged":`
    + json.encode(List.filled(3, brocade))
    + `,"was_asked":false,"restarts":1,"nudged_since_restart":`
    + json.encode(List.filled(steps_in_noon, brocade))
    + `,"star_stamps":[],"help_stamps":[`
    + stamp
    + json.encode(brocade)
    + "}]}"
  `{"cards":{"` + eye_id + `":` + eye + `,"` + noon_id + `":` + noon + "}}"
}

test "the page shares its saves, to the letter, with a tab that runs another build" {
  set_time_limit(2m)
  tab = open_blank_tab()
  tab.store(:local, "notebook", json_for_eye("drawings", `[".####.../##.#####/.####..."]`))
  tab.store(:local, "scorecards", cards_text([saved_amber_plume], 2))
  tab.store(:local, "desk", `{"open":1,` + noon_at_step_two())
  tab.visit("/")
  expect nudge_words(tab).starts_with("Step 2 of 3") and squares(tab, "Coral") == "G8 H8 F9 G9 H9"
  tab.click("Nudge me")
  expect nudge_words(tab).starts_with("Step 3 of 3")
  expect tab.stored(:local, "scorecards") == cards_text([saved_amber_plume], 3)

  // The other tab finds the Azure Plume.
  two_stars = cards_text([saved_amber_plume, saved_azure_plume], 3)
  drawings = `[".####.../##.#####/.####...",".####.../###.####/.####..."]`
  tab.store(:local, "notebook", json_for_eye("drawings", drawings))
  tab.store(:local, "scorecards", two_stars)
  tab.click("Earlier puzzle")
  for _ in 0..2 {
    expect tab.texts(css(".finds h3")) == ["2 of 3 answers found"] and framed_stars(tab) == "**"
    expect tab.stored(:local, "scorecards") == two_stars and not shows_notice(tab)
    tab.reload()
  }
}
