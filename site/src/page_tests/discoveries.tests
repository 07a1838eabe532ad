// How answers are counted, framed and put back on the board.
import test_tabs { css, open_tab, role, wait }
import ./support/player { amber_plume, lay, play, solve_first }
import ./support/saves { json_for_eye }
import ./support/screen { framed_stars, laid_on, named, squares }

with test_tabs

test "an answer is counted once, and another with its hole elsewhere is a second" {
  tab = open_tab("/")
  expect tab.texts(css(".finds h3")) == ["0 of 3 answers found"]
  solve_first(tab)
  expect tab.is_visible("Both sides are twins!")
  expect tab.texts(css(".finds h3")) == ["1 of 3 answers found"]
  expect tab.texts(css(".caption p")) == ["A new discovery! These pieces hide 2 more."]
  expect tab.texts(css(".caption h2")) == tab.texts(css(".frame .name"))
  tab.click("Keep looking")

  for tint in ["Gold", "Coral", "Mint"] { play(tab, tint, "up") }

  expect tab.is_visible("Both sides are twins!")
  expect tab.texts(css(".finds h3")) == ["1 of 3 answers found"]
  expect tab.texts(css(".caption p")) == ["You have this one. Turned or mirrored, it counts once."]
  tab.click("Keep looking")
  play(tab, "Gold", "f left")
  expect tab.texts(css(".finds h3")) == ["2 of 3 answers found"]
  expect tab.count(css(".unknown")) == 1
}

test "a key that's still repeating doesn't break up a new moth, but Undo does" {
  tab = open_tab("/")
  solve_first(tab)
  tab.press("up")
  expect tab.count(css(".hatching")) == 1 and tab.is_focused("Keep looking")
  tab.click("Undo")
  expect tab.count(css(".hatching")) == 0
  expect tab.texts(css(".finds h3")) == ["1 of 3 answers found"]
}

test "a moth that has been found can be put back on the board, and isn't counted again" {
  tab = open_tab("/")
  solve_first(tab)
  tab.click("Scatter")
  expect not tab.is_visible("Both sides are twins!")
  tab.click("Amber Plume with a star")
  expect tab.is_visible("Both sides are twins!")
  expect tab.texts(css(".finds h3")) == ["1 of 3 answers found"]
}

test "each frame has its own moth, and puts that one back" {
  tab = open_tab("/")
  solve_first(tab)
  tab.click("Keep looking")
  play(tab, "Gold", "f left")
  tab.click("Scatter")
  outlines = [1, 2].map(place => tab.attribute(css(".finds li:nth-child({place}) .fringe"), "d"))
  expect outlines[0] != outlines[1]
  tab.click(css(".finds li:nth-child(2) button"))
  expect squares(tab, "Gold") == "E6 F6 G6 H6 F7"
  tab.click(css(".finds li:nth-child(1) button"))
  expect squares(tab, "Gold") == "E6 F6 G6 H6 G7"
}

test "putting a moth back hatches nothing and changes no star, and Undo takes it off again" {
  set_time_limit(2m)
  tab = open_tab("/")
  lay(tab, amber_plume)
  tab.click("Keep looking")
  play(tab, "Gold", "f left")
  expect tab.texts(css(".frame .name")) == ["Amber Plume", "Azure Plume"]
  tab.click("Scatter")
  scattered = laid_on(tab)
  tab.click(css(".finds li:nth-child(1) button"))
  expect laid_on(tab) == amber_plume.map(place => named(place)) and tab.count(css(".hatching")) == 0
  expect tab.texts(css(".standing span")) == ["Both sides are twins!"]
  expect tab.texts(css(".finds h3")) == ["2 of 3 answers found"] and framed_stars(tab) == "**"
  tab.click("Undo")
  expect laid_on(tab) == scattered
}

test "the last answer finishes the puzzle, and leaves nothing to nudge toward" {
  tab = open_tab("/")
  others = `[".####.../###.####/.####...", ".#.../####./.####/.##.#/..###"]`
  tab.store(:local, "notebook", json_for_eye("drawings", others))
  expect tab.is_enabled("Nudge me")
  solve_first(tab)
  expect tab.is_visible("A new discovery, and these pieces hide no more.")
  expect tab.is_disabled("Nudge me") and tab.count(css(".unknown")) == 0
}

test "a moth starts where its pieces lie, and is drawn upright" {
  tab = open_tab("/")
  solve_first(tab)

  // The answer is 8 squares by 3, about (5.5, 3), and its wider end is on the left.
  start = (tab.attribute(css(".rising"), "style") else "").replace(" ", "")
  for part in ["--x:5.5", "--y:3", "--angle:-90deg"] { expect start.contains(part) }

  wings = tab.bounding_box(css(".frame .fringe"))
  expect (wings.height / wings.width - 8.0 / 3.0).abs() < 0.1
}

test "a frame says what it does to the keyboard, as well as to the mouse" {
  tab = open_tab("/")
  solve_first(tab)
  if each(true, false) { tab.press_in("Nudge me", "tab") } else { tab.hover(css("button.frame")) }

  wait(1s)
  expect tab.texts(role(:tooltip)) == ["Put it back on the board"]
}
