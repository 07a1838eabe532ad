// Play goes on while storage is full, and is saved once there's room.
import test_tabs { css, open_tab, wait }
import ./support/player {
  amber_plume, azure_plume, eye_and_noon, find_azure_brocade, go_to, lay, play, search_for_three,
  set_out, solve_first, solve_unaided,
}
import ./support/screen { framed_stars, laid_on, line_of, open_name, shows_notice }

with test_tabs

test "a discovery still counts for this visit if it can't be saved" {
  tab = open_tab("/")
  tab.set_storage_full(true)
  solve_first(tab)
  expect tab.texts(css(".finds h3")) == ["1 of 3 answers found"]
}

test "the notice stays while there's no room, and goes soon after there is, without a move" {
  tab = open_tab("/")
  tab.set_storage_full(true)
  tab.click("Nudge me")
  wait(10s)
  expect shows_notice(tab)
  tab.set_storage_full(false)
  wait(3s)
  expect not shows_notice(tab) and open_tab("/").count(css(".nudge")) == 1
}

test "an answer that's left on the board counts, though its discovery couldn't be saved" {
  tab = open_tab("/")
  tab.set_storage_full(true)
  solve_first(tab)
  tab.set_storage_full(false)
  tab.click("Later puzzle")
  tab.reload()
  tab.click("Earlier puzzle")
  expect tab.is_visible("Both sides are twins!")
  expect tab.texts(css(".finds h3")) == ["1 of 3 answers found"]
}

test "Start over loses no moth whose discovery couldn't be saved at first" {
  set_time_limit(2m)
  tab = open_tab("/")
  tab.set_storage_full(true)
  solve_first(tab)
  tab.set_storage_full(each(false, true))
  tab.click("Start over")
  tab.set_storage_full(false)
  tab.reload()
  expect tab.texts(css(".finds h3")) == ["1 of 3 answers found"]
}

type Chance = no_room | next_move | leaving

test "help that couldn't be saved still costs its star, and is saved once there's room" {
  set_time_limit(2m)
  tab = open_tab("/")
  tab.set_storage_full(true)
  tab.click("Nudge me")
  chance = each(Chance.no_room, Chance.next_move, Chance.leaving)
  tab.set_storage_full(chance == :no_room)
  if chance == :next_move { play(tab, "Coral", "up down") }
  if chance == :leaving { tab.reload() }
  solver = if chance == :next_move { open_tab("/") } else { tab }
  solve_first(solver)
  expect framed_stars(solver) == "-"
}

test "a wild puzzle that's found while storage is full is saved once there's room" {
  set_time_limit(2m)
  tab = open_tab("/")
  tab.set_storage_full(true)
  search_for_three(tab)
  expect open_name(tab) == "Wild 1" and shows_notice(tab)
  tab.set_storage_full(false)
  solve_unaided(tab)
  has_notice = shows_notice(tab)
  (laid, moths) = (laid_on(tab), tab.texts(css(".frame .name")))
  tab.reload()
  expect open_name(tab) == "Wild 1" and laid_on(tab) == laid and not has_notice
  expect tab.texts(css(".frame .name")) == moths and framed_stars(tab) == "*"
}

test "moths are saved once there's room, though another tab has found one meanwhile" {
  set_time_limit(3m)
  (eye, noon) = eye_and_noon()
  play(eye, "Gold", "up")
  eye.set_storage_full(true)
  lay(eye, amber_plume)
  expect eye.texts(css(".frame .name")) == ["Amber Plume"] and shows_notice(eye)
  eye.set_storage_full(false)
  find_azure_brocade(noon)
  eye.click("Start over")
  lay(eye, azure_plume)
  eye.click("Start over")
  has_notice = shows_notice(eye)
  for tab in [eye, noon] { tab.reload() }

  go_to(eye, "Eye")
  go_to(noon, "Noon")
  expect eye.texts(css(".finds h3")) == ["2 of 3 answers found"] and framed_stars(eye) == "**"
  expect noon.texts(css(".finds h3")) == ["1 of 3 answers found"] and framed_stars(noon) == "*"
  expect eye.texts(css("footer small")) == ["3/48"] and not has_notice
}

test "a forfeit is saved once there's room, though another tab has earned a star meanwhile" {
  set_time_limit(3m)
  (eye, noon) = eye_and_noon()
  lay(eye, amber_plume[..2])
  eye.set_storage_full(true)
  eye.click("Am I warm?")
  expect eye.has_text(css(".reply"), "Warm")
  eye.set_storage_full(false)
  find_azure_brocade(noon)
  play(eye, "Mint", "down")
  eye.reload()
  go_to(eye, "Eye")
  lay(eye, amber_plume)
  expect framed_stars(eye) == "-" and framed_stars(noon) == "*"
}

test "wild puzzles that two tabs find are both kept, and each tab stays on its own" {
  set_time_limit(3m)
  (early, late) = (open_tab("/"), open_tab("/"))
  early.set_storage_full(true)
  search_for_three(early)
  dealt = laid_on(early)
  early.set_storage_full(false)
  search_for_three(late)
  expect open_name(late) == "Wild 1" and open_name(early) == "Wild 2" and laid_on(early) == dealt
  expect laid_on(late) != dealt and not shows_notice(early)
  solve_unaided(early)
  early.reload()
  expect open_name(early) == "Wild 2" and framed_stars(early) == "*"
}

test "a board that's saved late doesn't undo a later move in another tab, on either puzzle" {
  (tab, other) = (open_tab("/"), open_tab("/"))
  tab.set_storage_full(true)
  play(tab, "Coral", "up")
  tab.click("Later puzzle")
  play(tab, "Gold", "up p")
  (noon, line) = (laid_on(tab), line_of(tab))
  tab.set_storage_full(false)
  play(other, "Coral", "down")
  eye = laid_on(other)
  expect not shows_notice(tab)
  other.click("Later puzzle")
  expect laid_on(other) == noon and line_of(other) == line
  tab.click("Earlier puzzle")
  expect laid_on(tab) == eye
}

type FirstToSave = second_deed_itself | finder | asker

// Storage is full for the first deed, so the other tab can't know of it.
test "a star goes by whether help in another tab came first, whichever is saved first" {
  set_time_limit(10m)
  (help_key, was_help_first) = (each("w", "n"), each(true, false))
  first_to_save = each(FirstToSave.second_deed_itself, FirstToSave.finder, FirstToSave.asker)
  finder = open_tab("/")
  set_out(finder, "Eye", [amber_plume[0], amber_plume[1], "J7 K7 L7 M7 J8"])
  asker = open_tab("/")
  finder.set_storage_full(true)
  for is_help in [was_help_first, not was_help_first] {
    if is_help { asker.press(help_key) } else { play(finder, "Mint", "left left") }
    wait(10ms)
    if first_to_save == :second_deed_itself { finder.set_storage_full(false) }
  }

  finder.set_storage_full(false)
  for tab in if first_to_save == :asker { [asker, finder] } else { [finder, asker] } {
    tab.press("p")
  }

  for tab in [finder, asker, open_tab("/")] {
    expect framed_stars(tab) == if was_help_first { "-" } else { "*" }
  }
}

test "saving a forfeit late doesn't wipe out a star that another tab has earned meanwhile" {
  set_time_limit(2m)
  (tab, other) = (open_tab("/"), open_tab("/"))
  tab.click("Later puzzle")
  tab.set_storage_full(true)
  tab.click("Nudge me")
  tab.set_storage_full(false)
  solve_first(other)
  play(tab, "Coral", "up")
  tab.close()
  other.reload()
  if not other.is_visible("Eye") { other.click("Earlier puzzle") }
  expect framed_stars(other) == "*"
}

test "a star that another tab's unsaved help came before shows until there's room, and then goes" {
  set_time_limit(2m)
  finder = open_tab("/")
  set_out(finder, "Eye", [amber_plume[0], amber_plume[1], "J7 K7 L7 M7 J8"])
  asker = open_tab("/")
  finder.set_storage_full(true)
  asker.click("Am I warm?")
  play(finder, "Mint", "left left")
  expect framed_stars(finder) == "*"
  finder.set_storage_full(false)
  wait(5s)
  for tab in [finder, asker] { expect framed_stars(tab) == "-" and not shows_notice(tab) }

  finder.reload()
  expect framed_stars(finder) == "-" and not shows_notice(finder)
}
