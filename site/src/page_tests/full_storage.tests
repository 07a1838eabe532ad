// What has been found or forfeited outlasts full storage, other tabs' saves and a crash.
import json
import random
import test_tabs { BrowserTab, css, open_blank_tab, open_tab, wait }
import ../catalog
import ../moth { Moth }
import ./support/player {
  build, eye_id, lay, open_cabinet, play, puzzle_named, save_wild, search_for_three, set_out,
  solve_unaided,
}
import ./support/screen { framed_stars, laid_on, line_of, named, open_name, squares }

with test_tabs

const amber_plume = ["D7 E7 E8 F8 G8", "E6 F6 G6 H6 G7", "H7 I7 J7 K7 H8"]
const azure_plume = ["D7 E7 E8 F8 G8", "E6 F6 G6 H6 F7", "H7 I7 J7 K7 H8"]

// Mint is dealt where Coral has to go.
fn find_azure_brocade(noon: BrowserTab) {
  play(noon, "Mint", "down down")
  lay(noon, ["G8 H8 F9 G9 H9", "H5 I5 H6 G7 H7", "E5 F5 F6 F7 F8"])
  expect noon.texts(css(".frame .name")) == ["Azure Brocade"]
}

fn shows_notice(tab: BrowserTab) -> Bool {
  tab.screen().contains("Your changes couldn't be saved on this device.")
}

fn go_to(tab: BrowserTab, name: Str) {
  open_cabinet(tab)
  tab.click(css(".case", showing: name))
}

fn eye_and_noon() -> (BrowserTab, BrowserTab) {
  (eye, noon) = (open_tab("/"), open_tab("/"))
  noon.click("Later puzzle")
  (eye, noon)
}

test "a wild puzzle that's found while storage is full is saved once there's room" {
  set_time_limit(2m)
  tab = open_tab("/")
  tab.set_storage_full(true)
  search_for_three(tab)
  expect open_name(tab) == "Wild 1" and shows_notice(tab)
  tab.set_storage_full(false)
  solve_unaided(tab)
  has_notice = shows_notice(tab)
  (laid, moths) = (laid_on(tab), tab.texts(css(".frame .name")))
  tab.reload()
  expect open_name(tab) == "Wild 1" and laid_on(tab) == laid and not has_notice
  expect tab.texts(css(".frame .name")) == moths and framed_stars(tab) == "*"
}

test "moths are saved once there's room, though another tab has found one meanwhile" {
  set_time_limit(3m)
  (eye, noon) = eye_and_noon()
  play(eye, "Gold", "up")
  eye.set_storage_full(true)
  lay(eye, amber_plume)
  expect eye.texts(css(".frame .name")) == ["Amber Plume"] and shows_notice(eye)
  eye.set_storage_full(false)
  find_azure_brocade(noon)
  eye.click("Start over")
  lay(eye, azure_plume)
  eye.click("Start over")
  has_notice = shows_notice(eye)
  for tab in [eye, noon] { tab.reload() }

  go_to(eye, "Eye")
  go_to(noon, "Noon")
  expect eye.texts(css(".finds h3")) == ["2 of 3 answers found"] and framed_stars(eye) == "**"
  expect noon.texts(css(".finds h3")) == ["1 of 3 answers found"] and framed_stars(noon) == "*"
  expect eye.texts(css("footer small")) == ["3/48"] and not has_notice
}

test "a forfeit is saved once there's room, though another tab has earned a star meanwhile" {
  set_time_limit(3m)
  (eye, noon) = eye_and_noon()
  lay(eye, amber_plume[..2])
  eye.set_storage_full(true)
  eye.click("Am I warm?")
  expect eye.has_text(css(".reply"), "Warm")
  eye.set_storage_full(false)
  find_azure_brocade(noon)
  play(eye, "Mint", "down")
  eye.reload()
  go_to(eye, "Eye")
  lay(eye, amber_plume)
  expect framed_stars(eye) == "-" and framed_stars(noon) == "*"
}

test "wild puzzles that two tabs find are both kept, and each tab stays on its own" {
  set_time_limit(3m)
  (early, late) = (open_tab("/"), open_tab("/"))
  early.set_storage_full(true)
  search_for_three(early)
  dealt = laid_on(early)
  early.set_storage_full(false)
  search_for_three(late)
  expect open_name(late) == "Wild 1" and open_name(early) == "Wild 2" and laid_on(early) == dealt
  expect laid_on(late) != dealt and not shows_notice(early)
  solve_unaided(early)
  early.reload()
  expect open_name(early) == "Wild 2" and framed_stars(early) == "*"
}

test "a board that's saved late doesn't undo a later move in another tab, on either puzzle" {
  (tab, other) = (open_tab("/"), open_tab("/"))
  tab.set_storage_full(true)
  play(tab, "Coral", "up")
  tab.click("Later puzzle")
  play(tab, "Gold", "up p")
  (noon, line) = (laid_on(tab), line_of(tab))
  tab.set_storage_full(false)
  play(other, "Coral", "down")
  eye = laid_on(other)
  expect not shows_notice(tab)
  other.click("Later puzzle")
  expect laid_on(other) == noon and line_of(other) == line
  tab.click("Earlier puzzle")
  expect laid_on(tab) == eye
}

test "the notice stays while there's no room, and goes soon after there is, without a move" {
  tab = open_tab("/")
  tab.set_storage_full(true)
  tab.click("Nudge me")
  wait(10s)
  expect shows_notice(tab)
  tab.set_storage_full(false)
  wait(3s)
  expect not shows_notice(tab) and open_tab("/").count(css(".nudge")) == 1
}

test "a moth is saved again if another tab overwrites it, but not if the site's data is cleared" {
  set_time_limit(3m)
  (eye, noon) = eye_and_noon()
  find_azure_brocade(noon)
  noon.press("s")
  before = ["notebook", "scorecards"].map(key => (key, noon.stored(:local, key)))
  noon.close()
  lay(eye, amber_plume)
  eye.press("s")
  (is_cleared, is_heard) = each((false, true), (false, false), (true, true))
  for (key, text) in before {
    eye.store(:local, key, if is_cleared { none } else { text }, is_heard)
  }

  if is_heard {
    expect framed_stars(eye) == if is_cleared { "" } else { "*" }
  }

  eye.reload()
  expect framed_stars(eye) == if is_cleared { "" } else { "*" }
  expect eye.texts(css("footer small")) == [if is_cleared { "0/48" } else { "2/48" }]
}

type FirstToSave = second_deed_itself | finder | asker

// Storage is full for the first deed, so the other tab can't know of it.
test "a star goes by whether help in another tab came first, whichever is saved first" {
  set_time_limit(10m)
  (help_key, was_help_first) = (each("w", "n"), each(true, false))
  first_to_save = each(FirstToSave.second_deed_itself, FirstToSave.finder, FirstToSave.asker)
  finder = open_tab("/")
  set_out(finder, "Eye", [amber_plume[0], amber_plume[1], "J7 K7 L7 M7 J8"])
  asker = open_tab("/")
  finder.set_storage_full(true)
  for is_help in [was_help_first, not was_help_first] {
    if is_help { asker.press(help_key) } else { play(finder, "Mint", "left left") }
    wait(10ms)
    if first_to_save == :second_deed_itself { finder.set_storage_full(false) }
  }

  finder.set_storage_full(false)
  for tab in if first_to_save == :asker { [asker, finder] } else { [finder, asker] } {
    tab.press("p")
  }

  for tab in [finder, asker, open_tab("/")] {
    expect framed_stars(tab) == if was_help_first { "-" } else { "*" }
  }
}

type Deed = find | nudge | ask | search | start_over | change_puzzle | fill_or_free

// What the player has done, in whichever tab. A moth is its puzzle's number and its name.
data Diary {
  found: Set<(Int, Text)> = Set(),
  helped: Set<(Int, Text)> = Set(),
  starred: Set<(Int, Text)> = Set(),
  searches: Int = 0,
}

fn Diary.act(edit self, tab: BrowserTab, deed: Deed, edit rng: random.Rng) {
  here = open_name(tab)
  number = if here == "Eye" { 0 } else { 1 }
  answers = catalog.puzzles[number].answers
  names = answers.map(answer => Moth(answer.shape).name)
  match deed {
    :find => {
      which = rng.below(answers.size)
      tab.press("s")
      build(tab, answers[which].laid)
      moth = (number, names[which])
      @found.add(moth)
      if not @helped.has(moth) { @starred.add(moth) }
    }
    :nudge => {
      framed = tab.texts(css(".frame .name"))
      tab.press("n")
      if names.first_where(name => not framed.has(name)) is some(name) {
        @helped.add((number, name))
      }
    }
    :ask => {
      tab.press("s")
      build(tab, answers[0].laid[..2])
      tab.click("Am I warm?")
      for name in names { @helped.add((number, name)) }
    }
    :search => {
      search_for_three(tab)
      solve_unaided(tab)
      @searches += 1
      go_to(tab, here)
    }
    :start_over => tab.press("o")
    :change_puzzle => tab.click(if number == 0 { "Later puzzle" } else { "Earlier puzzle" })
    :fill_or_free => {}
  }
}

fn Diary.expect_shown(self, tab: BrowserTab) {
  for number in 0..2 {
    go_to(tab, catalog.names[number])
    moths = tab.texts(css(".frame .name")).map(name => (number, name))
    expect moths.sorted() == @found.keys().filter(moth => moth.0 == number).sorted()
    expect framed_stars(tab) == moths.map(it => if @starred.has(it) { "*" } else { "-" }).join("")
  }

  expect tab.is_visible("Puzzle 2 of {24 + @searches}")
  open_cabinet(tab)
  expect tab.count(css(".case[aria-label^='Wild'][aria-label$='1 star']")) == @searches
}

fn all_stored(tab: BrowserTab) -> Map<Text, Text?> {
  Map.of(tab.stored_keys(:local), key => (key, tab.stored(:local, key)))
}

// A killed browser's local storage goes back to how it was at some earlier time.
fn crash(tabs: [BrowserTab], on_disk: Map<Text, Text?>) {
  for tab in tabs { tab.close() }

  blank = open_blank_tab()
  for key in blank.stored_keys(:local) { blank.store(:local, key, on_disk.get(key) else none) }
}

test "a moth, its star, a forfeit and a wild puzzle outlast a crash" {
  set_time_limit(3m)
  tab = open_tab("/")
  tab.click("Pin line")
  on_disk = all_stored(tab)
  lay(tab, amber_plume)
  tab.click("Later puzzle")
  tab.click("Nudge me")
  search_for_three(tab)
  dealt = laid_on(tab)
  wait(5s)
  crash([tab], on_disk)

  next = open_tab("/")
  expect next.texts(css(".frame .name")) == ["Amber Plume"] and framed_stars(next) == "*"
  go_to(next, "Wild 1")
  expect laid_on(next) == dealt
  go_to(next, "Noon")
  build(next, puzzle_named("Noon").answers[0].laid)
  expect framed_stars(next) == "-"
}

// These are the texts that the page saved before it kept backups and times.
fn save_as_before(tab: BrowserTab) {
  plume = json.encode(named("C4 D4 D5 E5 F5 D3 E3 F3 G3 F4 G5 J4 I4 H4 G4"))
  nudged = json.encode(named("G8 H8 F9 G9 H9 F7 F8 E7 D6 D7 G7 H7 I7 J6 J7"))
  rest = `"was_asked":false,"restarts":0,"nudged_since_restart":[]}`
  (eye, noon) = (json.quote(eye_id) + ":", `".##/### .##/.#./##. .#/.#/.#/##":`)
  eye_card = `{"starred":[` + plume + `],"nudged":[],` + rest
  noon_card = `{"starred":[],"nudged":[` + "{nudged},{nudged}]," + rest
  facing = `{"facing":{"turns":0,"is_flipped":false},"at":`
  poses = [`{"x":6,"y":8}}`, `{"x":12,"y":1}}`, `{"x":1,"y":12}}`].map(at => facing + at).join(",")
  pins = `"pins":{` + noon + `{"slant":"upright","offset":12}}}`
  tab.store(:local, "notebook", `{"drawings":{` + eye + `[".####.../##.#####/.####..."]}}`)
  tab.store(:local, "scorecards", `{"cards":{` + "{eye}{eye_card},{noon}{noon_card}" + "}}")
  tab.store(:local, "desk", `{"open":24,"poses":{` + "{noon}[{poses}]}," + pins)
  save_wild(tab, [".#./##./.##/.#. ##../.###/...# ###/.##: ..b../.bba./.baa./bb.aa/.cca./.ccc."])
}

test "all that the last version saved still opens, and its star outlasts help that's saved late" {
  set_time_limit(2m)
  tab = open_blank_tab()
  save_as_before(tab)
  tab.visit("/")
  expect open_name(tab) == "Wild 1" and not shows_notice(tab)
  go_to(tab, "Noon")
  expect tab.has_text(css(".nudge"), "Step 2 of 3") and squares(tab, "Coral") == "G8 H8 F9 G9 H9"
  expect line_of(tab).starts_with("pinned")
  other = open_tab("/")
  go_to(tab, "Eye")
  tab.set_storage_full(true)
  play(tab, "Gold", "up left left left left w")
  tab.set_storage_full(false)
  other.click("Nudge me")
  tab.reload()
  go_to(tab, "Eye")
  expect tab.texts(css(".frame .name")) == ["Amber Plume"] and framed_stars(tab) == "*"
}

type Ending = closing | moving | crashing

test "whatever two tabs do as storage fills and empties, just what was earned is kept" {
  set_time_limit(10m)
  seed = each(0..6)
  var rng = random.new(seed), diary = Diary {}, is_full = true
  tabs = [open_tab("/"), open_tab("/")]
  tabs[0].set_storage_full(is_full)
  var deeds: List<Deed> = Deed.all + [:find, :find, :find, :nudge, :search, :fill_or_free]
  rng.shuffle(edit deeds)
  var earlier = List<Map<Text, Text?>>()
  for deed in deeds {
    earlier.push(all_stored(tabs[0]))
    if deed == :fill_or_free {
      is_full = not is_full
      tabs[0].set_storage_full(is_full)
    }

    diary.act(tabs[rng.below(2)], deed, edit rng)
    wait(10ms)
  }

  tabs[0].set_storage_full(false)
  match Ending.all[seed % 3] {
    :closing => for tab in tabs { tab.reload() }
    :moving => for tab in tabs {
      tab.press("p")
      expect not shows_notice(tab)
    }
    :crashing => {
      wait(5s)
      crash(tabs, earlier[rng.below(earlier.size)])
    }
  }

  // A forfeit only shows once its moth is found.
  next = open_tab("/")
  for name in ["Eye", "Noon"] {
    go_to(next, name)
    diary.act(next, :find, edit rng)
  }

  diary.expect_shown(next)
}
