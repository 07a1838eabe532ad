// What's saved can change under an open page, and a save can fail.
import test_tabs { css, open_tab }
import ./catalog
import ./player { drop_at, pick_up, point, reopen_at, save_wild, squares }

with test_tabs

test "a piece that's in the air when its puzzle vanishes is let go" {
  tab = open_tab("/")
  save_wild(tab, [catalog.puzzles[18].line()])
  reopen_at(tab, 24)

  // These are the first piece, and a fourth that the next puzzle lacks.
  spot = each(3.0, 10.0)
  pick_up(tab, spot, spot)
  point(tab, 7.0, 7.0)
  save_wild(tab, [])
  drop_at(tab, 7.0, 7.0)
  expect tab.is_visible("Puzzle 1 of 24") and squares(tab, "Coral") == "C4 D4 D5 E5 F5"
}
