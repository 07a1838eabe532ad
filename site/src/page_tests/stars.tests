// Which moths get a star, and where it shows.
import test_tabs { css, open_tab, role, wait }
import ./support/player { make_answer, open_cabinet, play, reopen_at, set_out, solve_first }
import ./support/saves { eye_with_one_answer, json_for_eye, save_wild }
import ./support/screen { framed_stars, pin_words, squares }

with test_tabs

test "a moth that's made beside a pinned line has a star at its hatching, its frame and its case" {
  tab = open_tab("/")
  set_out(tab, "Eye", ["E4 F4 G4 D5 E5", "G5 E6 F6 G6 H6", "D13 A14 B14 C14 D14"])
  tab.click("Pin line")
  for key in ("r r" + " left".repeat(12)).words() { tab.press(key) }

  expect pin_words(tab) == "Upright, between columns A and B"
  play(tab, "Mint", "f" + " right".repeat(6) + " up".repeat(7))
  expect squares(tab, "Mint") == "H4 H5 I5 J5 K5"
  expect tab.count(css(".hatching .star")) == 1 and framed_stars(tab) == "*"
  wait(2s)
  expect tab.is_visible(role(:heading, "Amber Plume with a star"))
  expect tab.is_visible(role(:button, "Amber Plume with a star"))

  tab.reload()
  open_cabinet(tab)
  expect tab.texts(css(".total")) == ["You’ve found 1 of 48 moths. You’ve earned 1 star."]
  expect tab.is_visible("Eye, 1 of 3 found, 1 star") and tab.count(css(".case .star")) == 1
}

test "a nudge forfeits one star, despite Undo and a reload, and making it again earns none" {
  set_time_limit(5m)
  order = each([0, 1, 2], [2, 0, 1], [1, 2, 0])
  tab = open_tab("/")
  tab.click("Nudge me")
  tab.click("Nudge me")
  tab.click("Undo")
  tab.reload()
  for which in order {
    make_answer(tab, "Eye", which, way: 5)
    expect tab.count(css(".hatching .star")) == if which == 0 { 0 } else { 1 }
  }

  make_answer(tab, "Eye", 0, way: 2)
  expect framed_stars(tab) == order.map(which => if which == 0 { "-" } else { "*" }).join("")
  open_cabinet(tab)
  expect tab.texts(css(".total")) == ["You’ve found 3 of 48 moths. You’ve earned 2 stars."]
  expect tab.is_visible("Eye, 3 of 3 found, 2 stars") and tab.count(css(".case .star")) == 2
}

test "later help takes no star away, and help with one puzzle costs nothing in another" {
  tab = open_tab("/")
  solve_first(tab)
  tab.click("Nudge me")
  make_answer(tab, "Eye", 1)
  make_answer(tab, "Eye", 0, way: 3)
  expect framed_stars(tab) == "*-" and tab.count(css(".hatching .star")) == 1
  tab.click("Later puzzle")
  make_answer(tab, "Noon", 1)
  expect framed_stars(tab) == "*"
}

test "an answer that a saved wild puzzle had lost earns its star" {
  tab = open_tab("/")
  save_wild(tab, [eye_with_one_answer])
  reopen_at(tab, "Wild 1")
  solve_first(tab)
  wait(1s)
  expect framed_stars(tab) == "*"
}

test "help in another tab costs the star, even if this tab hasn't yet heard of it" {
  tab = open_tab("/")
  cards = json_for_eye("cards", `{"was_asked": true}`)
  play(tab, "Gold", "up up left left left left left")
  play(tab, "Mint", "r r up up up up up up")
  tab.store(:local, "scorecards", cards, is_heard: false)
  play(tab, "Mint", "up")
  expect framed_stars(tab) == "-"
}
