// What was found or forfeited while storage was full is saved once there's room.
import test_tabs { BrowserTab, css, open_tab }
import ./player { framed_stars, laid_on, lay, open_name, play, search_for_three, solve_unaided }

with test_tabs

const amber_plume = ["D7 E7 E8 F8 G8", "E6 F6 G6 H6 G7", "H7 I7 J7 K7 H8"]
const azure_plume = ["D7 E7 E8 F8 G8", "E6 F6 G6 H6 F7", "H7 I7 J7 K7 H8"]

// Mint is dealt where Coral has to go.
fn find_azure_brocade(noon: BrowserTab) {
  play(noon, "Mint", "down down")
  lay(noon, ["G8 H8 F9 G9 H9", "H5 I5 H6 G7 H7", "E5 F5 F6 F7 F8"])
  expect noon.texts(css(".frame .name")) == ["Azure Brocade"]
}

fn shows_notice(tab: BrowserTab) -> Bool {
  tab.screen().contains("Your changes couldn't be saved on this device.")
}

fn go_to(tab: BrowserTab, name: Str) {
  tab.click(css("footer button", showing: "Cabinet"))
  tab.click(css(".case", showing: name))
}

fn eye_and_noon() -> (BrowserTab, BrowserTab) {
  (eye, noon) = (open_tab("/"), open_tab("/"))
  noon.click("Later puzzle")
  (eye, noon)
}

test "a wild puzzle that's found while storage is full is saved once there's room" {
  set_time_limit(2m)
  tab = open_tab("/")
  tab.set_storage_full(true)
  search_for_three(tab)
  expect open_name(tab) == "Wild 1" and shows_notice(tab)
  tab.set_storage_full(false)
  solve_unaided(tab)
  has_notice = shows_notice(tab)
  (laid, moths) = (laid_on(tab), tab.texts(css(".frame .name")))
  tab.reload()
  expect open_name(tab) == "Wild 1" and laid_on(tab) == laid and not has_notice
  expect tab.texts(css(".frame .name")) == moths and framed_stars(tab) == "*"
}

test "moths are saved once there's room, though another tab has found one meanwhile" {
  set_time_limit(3m)
  (eye, noon) = eye_and_noon()
  play(eye, "Gold", "up")
  eye.set_storage_full(true)
  lay(eye, amber_plume)
  expect eye.texts(css(".frame .name")) == ["Amber Plume"] and shows_notice(eye)
  eye.set_storage_full(false)
  find_azure_brocade(noon)
  eye.click("Start over")
  lay(eye, azure_plume)
  eye.click("Start over")
  has_notice = shows_notice(eye)
  for tab in [eye, noon] { tab.reload() }

  go_to(eye, "Eye")
  go_to(noon, "Noon")
  expect eye.texts(css(".finds h3")) == ["2 of 3 answers found"] and framed_stars(eye) == "**"
  expect noon.texts(css(".finds h3")) == ["1 of 3 answers found"] and framed_stars(noon) == "*"
  expect eye.texts(css("footer small")) == ["3/48"] and not has_notice
}

test "a forfeit is saved once there's room, though another tab has earned a star meanwhile" {
  set_time_limit(3m)
  (eye, noon) = eye_and_noon()
  lay(eye, amber_plume[..2])
  eye.set_storage_full(true)
  eye.click("Am I warm?")
  expect eye.has_text(css(".reply"), "Warm")
  eye.set_storage_full(false)
  find_azure_brocade(noon)
  play(eye, "Mint", "down")
  eye.reload()
  go_to(eye, "Eye")
  lay(eye, amber_plume)
  expect framed_stars(eye) == "-" and framed_stars(noon) == "*"
}
