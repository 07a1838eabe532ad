import test_tabs { css, open_tab, wait }
import ./player { reopen_at, save_wild, solve_first }

with test_tabs

test "a saved puzzle that has lost answers doesn't say too soon that it hides no more" {
  tab = open_tab("/")
  save_wild(tab, ["##../.### ####/..#. ...#/####: .bbbb.../aa.bcccc/.aaac..."])
  reopen_at(tab, 24)
  wait(1s)
  solve_first(tab)
  expect tab.texts(css(".caption p")) == ["A new discovery! These pieces hide 2 more."]
}

test "a saved set that lists one of its twenty answers is withdrawn" {
  tab = open_tab("/")
  save_wild(tab, ["##./.## ###/#.. ##/##/#.: .cc.aa./ccc.baa/..bbb.."])
  reopen_at(tab, 24)
  expect tab.is_visible("Puzzle 25 of 25")
  wait(1s)
  expect tab.is_visible("Puzzle 1 of 24")
}
