// The cabinet, and going from one puzzle to another.
import json
import test_tabs { BrowserTab, css, open_tab }
import ../notebook { Notebook }
import ./support/player { open_cabinet, play, puzzle_named, reopen_at, solve_first }
import ./support/saves { save_wild }
import ./support/screen { squares }

with test_tabs

test "the cabinet adds up the discoveries, and opens a puzzle" {
  tab = open_tab("/")
  solve_first(tab)
  expect tab.texts(css("footer small")) == ["1/48"]
  open_cabinet(tab)

  // The drawers have 18, 12, 6 and 12 answers.
  expect tab.is_visible("You’ve found 1 of 48 moths.")
  expect tab.is_visible("Eye, 1 of 3 found, 1 star") and tab.count(css(".case .moth")) == 1
  tab.click("Rotator, 0 of 1 found")
  expect tab.is_visible("Puzzle 24 of 24") and tab.is_disabled("Later puzzle")
  expect tab.count(css(".piece")) == 4 and tab.count(css(".hatching")) == 0
  expect tab.texts(css(".finds h3")) == ["0 of 1 answer found"]
}

test "each puzzle is as it was left, even after a reload, and Undo doesn't cross between them" {
  tab = open_tab("/")
  play(tab, "Coral", "up up")
  tab.click("Undo")
  tab.click("Later puzzle")
  expect tab.is_disabled("Undo") and tab.is_disabled("Flip")
  play(tab, "Gold", "r f down")
  left_at = squares(tab, "Gold")
  tab.reload()
  expect tab.is_visible("Noon") and squares(tab, "Gold") == left_at
  tab.click("Earlier puzzle")
  expect squares(tab, "Coral") == "C3 D3 D4 E4 F4"
}

test "a discovery offers the next puzzle" {
  tab = open_tab("/")
  solve_first(tab)
  tab.click("Next puzzle")
  expect tab.is_visible("Puzzle 2 of 24")
}

fn with_noon_finished() -> BrowserTab {
  var notebook = Notebook {}
  for answer in puzzle_named("Noon").answers {
    _ = notebook.record(puzzle_named("Noon"), answer.shape)
  }

  tab = open_tab("/")
  tab.store(:local, "notebook", json.encode(notebook))
  tab
}

test "the cabinet ticks just the puzzles that are finished" {
  tab = with_noon_finished()
  open_cabinet(tab)
  expect tab.count(css(".case .name svg")) == 1
  expect tab.count(css("[aria-label='Noon, 3 of 3 found'] .name svg")) == 1
}

test "Next puzzle goes round from the last to the first" {
  tab = open_tab("/")
  save_wild(tab, [puzzle_named("Eye").line()])
  reopen_at(tab, "Wild 1")
  solve_first(tab)
  expect tab.is_visible("Puzzle 25 of 25")
  tab.click("Next puzzle")
  expect tab.is_visible("Puzzle 1 of 25")
}

test "Next puzzle passes over one that's finished" {
  tab = with_noon_finished()
  solve_first(tab)
  tab.click("Next puzzle")
  expect tab.is_visible("Puzzle 3 of 24")
}
