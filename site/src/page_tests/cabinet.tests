import clock
import json
import test_tabs { BrowserTab, becomes_true, css, open_tab, wait }
import ../notebook { Notebook }
import ./support/player { nudge_times, open_cabinet, play, puzzle_named, reopen_at, solve_first }
import ./support/saves { eye_with_one_answer, save_wild }
import ./support/screen { squares }

with test_tabs

test "the cabinet adds up the discoveries, and opens a puzzle" {
  tab = open_tab("/")
  solve_first(tab)
  expect tab.texts(css("footer small")) == ["1/48"]
  open_cabinet(tab)

  // The drawers have 18, 12, 6 and 12 answers.
  expect tab.is_visible("You’ve found 1 of 48 moths.")
  expect tab.is_visible("Eye, 1 of 3 found, 1 star") and tab.count(css(".case .moth")) == 1
  tab.click("Rotator, 0 of 1 found")
  expect tab.is_visible("Puzzle 24 of 24") and tab.is_disabled("Later puzzle")
  expect tab.count(css(".piece")) == 4 and tab.count(css(".hatching")) == 0
  expect tab.texts(css(".finds h3")) == ["0 of 1 answer found"]
}

test "each puzzle is as it was left, even after a reload, and Undo doesn't cross between them" {
  tab = open_tab("/")
  play(tab, "Coral", "up up")
  tab.click("Undo")
  tab.click("Later puzzle")
  expect tab.is_disabled("Undo") and tab.is_disabled("Flip")
  play(tab, "Gold", "r f down")
  left_at = squares(tab, "Gold")
  tab.reload()
  expect tab.is_visible("Noon") and squares(tab, "Gold") == left_at
  tab.click("Earlier puzzle")
  expect squares(tab, "Coral") == "C3 D3 D4 E4 F4"
}

test "a move that's redone is still there after a reload" {
  tab = open_tab("/")
  play(tab, "Coral", "up")
  tab.click("Undo")
  tab.click("Redo")
  tab.reload()
  expect squares(tab, "Coral") == "C3 D3 D4 E4 F4"
}

test "a discovery offers the next puzzle" {
  tab = open_tab("/")
  solve_first(tab)
  tab.click("Next puzzle")
  expect tab.is_visible("Puzzle 2 of 24")
}

fn with_noon_finished() -> BrowserTab {
  var notebook = Notebook {}
  for answer in puzzle_named("Noon").answers {
    _ = notebook.record(puzzle_named("Noon"), answer.shape)
  }

  tab = open_tab("/")
  tab.store(:local, "notebook", json.encode(notebook))
  tab
}

test "the cabinet ticks just the puzzles that are finished" {
  tab = with_noon_finished()
  open_cabinet(tab)
  expect tab.count(css(".case .name svg")) == 1
  expect tab.count(css("[aria-label='Noon, 3 of 3 found'] .name svg")) == 1
}

test "Next puzzle goes round from the last to the first" {
  tab = open_tab("/")
  save_wild(tab, [puzzle_named("Eye").line()])
  reopen_at(tab, "Wild 1")
  solve_first(tab)
  expect tab.is_visible("Puzzle 25 of 25")
  tab.click("Next puzzle")
  expect tab.is_visible("Puzzle 1 of 25")
}

test "Next puzzle passes over one that's finished" {
  tab = with_noon_finished()
  solve_first(tab)
  tab.click("Next puzzle")
  expect tab.is_visible("Puzzle 3 of 24")
}

test "a saved puzzle whose answer isn't a real one isn't offered" {
  apart = "##./.## ###/#.. ##/##/#.: aa..bbb.cc/.aa.b...cc/........c."
  tab = open_tab("/")
  save_wild(tab, [apart])
  reopen_at(tab, "Wild 1")
  nudge_times(tab, 3)
  expect tab.is_visible("Puzzle 24 of 24")
  expect tab.is_visible("These 2 pieces belong together, just like this.")
}

test "making an answer that a saved puzzle has lost counts, and brings back the others" {
  other = puzzle_named("Noon").line()
  tab = open_tab("/")
  save_wild(tab, [eye_with_one_answer, other])
  reopen_at(tab, "Wild 1")
  expect tab.texts(css(".finds h3")) == ["0 of 1 answer found"]
  solve_first(tab)
  wait(1s)
  expect tab.texts(css(".caption p")) == ["A new discovery! These pieces hide 2 more."]
  tab.reload()
  expect tab.is_visible("Wild 1") and tab.texts(css(".finds h3")) == ["1 of 3 answers found"]
  expect (tab.stored(:local, "wild") else "").contains(other)
}

test "a search in the page finds a new puzzle, which is kept" {
  tab = open_tab("/")
  open_cabinet(tab)
  tab.click("Search for three pieces")
  expect becomes_true(30s, () => tab.is_visible("Puzzle 25 of 25"))
  dealt = squares(tab, "Mint")
  tab.reload()
  expect tab.is_visible("Wild 1") and squares(tab, "Mint") == dealt

  // If the site's data is cleared meanwhile, the page falls back on the catalog.
  tab.store(:local, "wild", `{}`)
  expect tab.is_visible("Puzzle 1 of 24") and squares(tab, "Coral") == "C4 D4 D5 E5 F5"
}

// Each tab that this opens gets the same random numbers, so it comes upon the same sets.
fn search_from_one_seed() -> BrowserTab {
  var numbers = clock.FakeRandom()
  tab = with Random = edit numbers { open_tab("/") }
  open_cabinet(tab)
  tab.click("Search for three pieces")
  tab
}

test "a search passes over a set that the cabinet already has" {
  set_time_limit(2m)
  first = search_from_one_seed()
  expect becomes_true(30s, () => first.is_visible("Puzzle 25 of 25"))
  second = search_from_one_seed()
  expect becomes_true(30s, () => second.is_visible("Puzzle 26 of 26"))
  expect ["Coral", "Gold", "Mint"].any(tint => squares(first, tint) != squares(second, tint))
}

test "a search for four pieces finds four, and a nudge joins two of them" {
  set_time_limit(5m)
  tab = open_tab("/")
  open_cabinet(tab)
  tab.click("Search for four pieces")
  expect becomes_true(2m, () => tab.is_visible("Puzzle 25 of 25"))
  expect tab.count(css(".piece")) == 4
  nudge_times(tab, 3)
  expect tab.is_visible("These 2 pieces belong together, just like this.")
}

test "closing the cabinet calls off a search" {
  tab = open_tab("/")
  open_cabinet(tab)
  tab.click("Search for four pieces")
  expect tab.is_visible("Solving set 1…")
  tab.click("Close")
  wait(30s)
  expect tab.is_visible("Puzzle 1 of 24")
}
