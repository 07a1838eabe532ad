// Saves that a crash undoes, another tab overwrites or the player clears.
import test_tabs { css, open_tab, wait }
import ./support/player {
  amber_plume, build, eye_and_noon, find_azure_brocade, go_to, lay, puzzle_named, search_for_three,
  solve_first,
}
import ./support/saves { all_stored, crash }
import ./support/screen { framed_stars, laid_on, open_name }

with test_tabs

test "a moth, its star, a forfeit and a wild puzzle outlast a crash" {
  set_time_limit(3m)
  tab = open_tab("/")
  tab.click("Pin line")
  on_disk = all_stored(tab)
  lay(tab, amber_plume)
  tab.click("Later puzzle")
  tab.click("Nudge me")
  search_for_three(tab)
  dealt = laid_on(tab)
  wait(5s)
  crash([tab], on_disk)

  next = open_tab("/")
  expect next.texts(css(".frame .name")) == ["Amber Plume"] and framed_stars(next) == "*"
  go_to(next, "Wild 1")
  expect laid_on(next) == dealt
  go_to(next, "Noon")
  build(next, puzzle_named("Noon").answers[0].laid)
  expect framed_stars(next) == "-"
}

test "a moth is saved again if another tab overwrites it, but not if the site's data is cleared" {
  set_time_limit(3m)
  (eye, noon) = eye_and_noon()
  find_azure_brocade(noon)
  noon.press("s")
  before = ["notebook", "scorecards"].map(key => (key, noon.stored(:local, key)))
  noon.close()
  lay(eye, amber_plume)
  eye.press("s")
  (is_cleared, is_heard) = each((false, true), (false, false), (true, true))
  for (key, text) in before {
    eye.store(:local, key, if is_cleared { none } else { text }, is_heard)
  }

  if is_heard {
    expect framed_stars(eye) == if is_cleared { "" } else { "*" }
  }

  eye.reload()
  expect framed_stars(eye) == if is_cleared { "" } else { "*" }
  expect eye.texts(css("footer small")) == [if is_cleared { "0/48" } else { "2/48" }]
}

test "an answer that the notebook has lost counts again when Redo or a reload brings it back" {
  set_time_limit(2m)
  tab = open_tab("/")
  solve_first(tab)
  if each(true, false) {
    tab.click("Undo")
    tab.store(:local, "notebook", none)
    expect tab.texts(css(".finds h3")) == ["0 of 3 answers found"]
    tab.click("Redo")
  } else {
    tab.store(:local, "notebook", none, is_heard: false)
    tab.reload()
  }

  expect tab.texts(css(".finds h3")) == ["1 of 3 answers found"]
}

test "a star comes back with its moth if the notebook is lost" {
  tab = open_tab("/")
  solve_first(tab)
  tab.store(:local, "notebook", none, is_heard: false)
  tab.reload()
  expect framed_stars(tab) == "*"
}

test "clearing all of the site's data under an open page leaves nothing to come back" {
  set_time_limit(2m)
  tab = open_tab("/")
  lay(tab, amber_plume)
  search_for_three(tab)
  wait(6s)
  expect tab.texts(css("footer small"))[0].starts_with("1/") and open_name(tab) == "Wild 1"
  for key in ["notebook", "scorecards", "wild"] {
    expect tab.stored_file(key) is not none
    tab.store_file(key, none)
  }

  for key in tab.stored_keys(:local) { tab.store(:local, key, none) }

  tab.reload()
  expect open_name(tab) == "Eye" and tab.is_visible("Puzzle 1 of 24")
  expect tab.texts(css("footer small")) == ["0/48"]
}
