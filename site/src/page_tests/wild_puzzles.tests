import test_tabs { css, open_tab, wait }
import ../puzzle { Puzzle }
import ./support/player { puzzle_named, reopen_at, search_for_three, solve_first }
import ./support/saves { eye_id, save_wild }
import ./support/screen { open_name }

with test_tabs

const one_of_twenty = "##./.## ###/#.. ##/##/#.: .cc.aa./ccc.baa/..bbb.."

test "a saved puzzle that has lost answers doesn't say too soon that it hides no more" {
  tab = open_tab("/")
  save_wild(tab, ["{eye_id}: .bbbb.../aa.bcccc/.aaac..."])
  reopen_at(tab, "Wild 1")
  wait(1s)
  solve_first(tab)
  expect tab.texts(css(".caption p")) == ["A new discovery! These pieces hide 2 more."]
}

test "a saved set that lists one of its twenty answers is withdrawn" {
  tab = open_tab("/")
  save_wild(tab, [one_of_twenty])
  reopen_at(tab, "Wild 1")
  expect tab.is_visible("Puzzle 25 of 25")
  wait(1s)
  expect tab.is_visible("Puzzle 1 of 24")
}

test "withdrawing one set keeps those on either side of it" {
  (before, after) = (puzzle_named("Noon").line(), puzzle_named("Eve").line())
  tab = open_tab("/")
  save_wild(tab, [before, one_of_twenty, after])
  reopen_at(tab, "Wild 2")
  wait(2s)
  expect tab.stored(:local, "wild") == `{"lines":["` + before + `","` + after + `"]}`
}

test "a tab that has searched doesn't put back a set that another has withdrawn" {
  set_time_limit(2m)
  searcher = open_tab("/")
  save_wild(searcher, [one_of_twenty])
  search_for_three(searcher)
  tab = open_tab("/")
  tab.click("Earlier puzzle")
  wait(2s)
  for either in [tab, searcher] { expect either.is_visible("Puzzle 25 of 25") }

  // Its own find does come back, if a save at the same moment overwrites it.
  save_wild(searcher, [])
  expect open_name(searcher) == "Wild 1"
}

test "whichever answers a saved puzzle has lost, opening it brings them all back" {
  set_time_limit(5m)
  wholes = ["Noon", "Eve", "Ewe", "Wow"].map(name => puzzle_named(name))
  (from, count) = (each(0..3), each(1, 2))
  lines = wholes.map(whole => {
    kept = (whole.answers + whole.answers + whole.answers)[from..][..min(count, whole.answers.size)]
    Puzzle.of(whole.pieces, kept)?.line() else panic("any of its answers make a puzzle")
  })

  tab = open_tab("/")
  save_wild(tab, lines)
  reopen_at(tab, "Rotator")
  for whole in wholes {
    tab.click("Later puzzle")
    wait(1s)
    expect tab.count(css(".unknown")) == whole.answers.size
  }

  // The catalog has 48 answers, and these have 3, 2, 1 and 3.
  tab.reload()
  expect tab.texts(css("footer small")) == ["0/57"]
}
