// Searching for wild puzzles, solving them again, and staying on one as the list changes.
import clock
import test_tabs { BrowserTab, becomes_true, css, open_tab, wait }
import ../puzzle { Puzzle }
import ./support/player {
  drop_at, nudge_times, open_cabinet, pick_up, play, point, puzzle_named, reopen_at,
  search_for_three, solve_first,
}
import ./support/saves { eye_id, eye_with_one_answer, save_wild }
import ./support/screen { open_name, squares }

with test_tabs

test "a search in the page finds a new puzzle, which is kept" {
  tab = open_tab("/")
  open_cabinet(tab)
  tab.click("Search for three pieces")
  expect becomes_true(30s, () => tab.is_visible("Puzzle 25 of 25"))
  dealt = squares(tab, "Mint")
  tab.reload()
  expect tab.is_visible("Wild 1") and squares(tab, "Mint") == dealt

  // If the site's data is cleared meanwhile, the page falls back on the catalog.
  tab.store(:local, "wild", `{}`)
  expect tab.is_visible("Puzzle 1 of 24") and squares(tab, "Coral") == "C4 D4 D5 E5 F5"
}

// Each tab that this opens gets the same random numbers, so it comes upon the same sets.
fn search_from_one_seed() -> BrowserTab {
  var numbers = clock.FakeRandom()
  tab = with Random = edit numbers { open_tab("/") }
  open_cabinet(tab)
  tab.click("Search for three pieces")
  tab
}

test "a search passes over a set that the cabinet already has" {
  set_time_limit(2m)
  first = search_from_one_seed()
  expect becomes_true(30s, () => first.is_visible("Puzzle 25 of 25"))
  second = search_from_one_seed()
  expect becomes_true(30s, () => second.is_visible("Puzzle 26 of 26"))
  expect ["Coral", "Gold", "Mint"].any(tint => squares(first, tint) != squares(second, tint))
}

test "a search for four pieces finds four, and a nudge joins two of them" {
  set_time_limit(5m)
  tab = open_tab("/")
  open_cabinet(tab)
  tab.click("Search for four pieces")
  expect becomes_true(2m, () => tab.is_visible("Puzzle 25 of 25"))
  expect tab.count(css(".piece")) == 4
  nudge_times(tab, 3)
  expect tab.is_visible("These 2 pieces belong together, just like this.")
}

test "closing the cabinet calls off a search" {
  tab = open_tab("/")
  open_cabinet(tab)
  tab.click("Search for four pieces")
  expect tab.is_visible("Solving set 1…")
  tab.click("Close")
  wait(30s)
  expect tab.is_visible("Puzzle 1 of 24")
}

test "a saved puzzle whose answer isn't a real one isn't offered" {
  apart = "##./.## ###/#.. ##/##/#.: aa..bbb.cc/.aa.b...cc/........c."
  tab = open_tab("/")
  save_wild(tab, [apart])
  reopen_at(tab, "Wild 1")
  nudge_times(tab, 3)
  expect tab.is_visible("Puzzle 24 of 24")
  expect tab.is_visible("These 2 pieces belong together, just like this.")
}

test "making an answer that a saved puzzle has lost counts, and brings back the others" {
  other = puzzle_named("Noon").line()
  tab = open_tab("/")
  save_wild(tab, [eye_with_one_answer, other])
  reopen_at(tab, "Wild 1")
  expect tab.texts(css(".finds h3")) == ["0 of 1 answer found"]
  solve_first(tab)
  wait(1s)
  expect tab.texts(css(".caption p")) == ["A new discovery! These pieces hide 2 more."]
  tab.reload()
  expect tab.is_visible("Wild 1") and tab.texts(css(".finds h3")) == ["1 of 3 answers found"]
  expect (tab.stored(:local, "wild") else "").contains(other)
}

const one_of_twenty = "##./.## ###/#.. ##/##/#.: .cc.aa./ccc.baa/..bbb.."

test "a saved puzzle that has lost answers doesn't say too soon that it hides no more" {
  tab = open_tab("/")
  save_wild(tab, ["{eye_id}: .bbbb.../aa.bcccc/.aaac..."])
  reopen_at(tab, "Wild 1")
  wait(1s)
  solve_first(tab)
  expect tab.texts(css(".caption p")) == ["A new discovery! These pieces hide 2 more."]
}

test "a saved set that lists one of its twenty answers is withdrawn" {
  tab = open_tab("/")
  save_wild(tab, [one_of_twenty])
  reopen_at(tab, "Wild 1")
  expect tab.is_visible("Puzzle 25 of 25")
  wait(1s)
  expect tab.is_visible("Puzzle 1 of 24")
}

test "withdrawing one set keeps those on either side of it" {
  (before, after) = (puzzle_named("Noon").line(), puzzle_named("Eve").line())
  tab = open_tab("/")
  save_wild(tab, [before, one_of_twenty, after])
  reopen_at(tab, "Wild 2")
  wait(2s)
  expect tab.stored(:local, "wild") == `{"lines":["` + before + `","` + after + `"]}`
}

test "a tab that has searched doesn't put back a set that another has withdrawn" {
  set_time_limit(2m)
  searcher = open_tab("/")
  save_wild(searcher, [one_of_twenty])
  search_for_three(searcher)
  tab = open_tab("/")
  tab.click("Earlier puzzle")
  wait(2s)
  for either in [tab, searcher] { expect either.is_visible("Puzzle 25 of 25") }

  // Its own find does come back, if a save at the same moment overwrites it.
  save_wild(searcher, [])
  expect open_name(searcher) == "Wild 1"
}

test "whichever answers a saved puzzle has lost, opening it brings them all back" {
  set_time_limit(5m)
  wholes = ["Noon", "Eve", "Ewe", "Wow"].map(name => puzzle_named(name))
  (from, count) = (each(0..3), each(1, 2))
  lines = wholes.map(whole => {
    kept = (whole.answers + whole.answers + whole.answers)[from..][..min(count, whole.answers.size)]
    Puzzle.of(whole.pieces, kept)?.line() else panic("any of its answers make a puzzle")
  })

  tab = open_tab("/")
  save_wild(tab, lines)
  reopen_at(tab, "Rotator")
  for whole in wholes {
    tab.click("Later puzzle")
    wait(1s)
    expect tab.count(css(".unknown")) == whole.answers.size
  }

  // The catalog has 48 answers, and these have 3, 2, 1 and 3.
  tab.reload()
  expect tab.texts(css("footer small")) == ["0/57"]
}

test "a piece that's in the air when its puzzle vanishes is let go" {
  tab = open_tab("/")
  save_wild(tab, [puzzle_named("Wow").line()])
  reopen_at(tab, "Wild 1")

  // These are the first piece, and a fourth that the next puzzle lacks.
  spot = each(3.0, 10.0)
  pick_up(tab, spot, spot)
  point(tab, 7.0, 7.0)
  save_wild(tab, [])
  drop_at(tab, 7.0, 7.0)
  expect tab.is_visible("Puzzle 1 of 24") and squares(tab, "Coral") == "C4 D4 D5 E5 F5"
}

test "if another wild puzzle takes the open one's place, the board gets its pieces" {
  tab = open_tab("/")
  save_wild(tab, [puzzle_named("Noon").line()])
  reopen_at(tab, "Wild 1")
  save_wild(tab, [puzzle_named("Wow").line()])
  expect tab.count(css(".piece")) == 4
}

test "a wild puzzle stays open, with its focus and Undo, when another is saved ahead of it" {
  (open, other) = (puzzle_named("Eye").line(), puzzle_named("Wow").line())
  tab = open_tab("/")
  save_wild(tab, [open])
  reopen_at(tab, "Wild 1")
  play(tab, "Coral", "up")
  save_wild(tab, [other, open])
  expect open_name(tab) == "Wild 2" and tab.is_focused("Coral piece")
  tab.click("Undo")
  expect squares(tab, "Coral") == "C4 D4 D5 E5 F5"
  tab.click("Earlier puzzle")
  expect open_name(tab) == "Wild 1" and tab.count(css(".piece")) == 4
}
