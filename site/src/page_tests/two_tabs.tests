// What's saved can change under an open page, and a save can fail.
import random
import test_tabs { css, open_tab }
import ./support/player { drop_at, pick_up, play, point, puzzle_named, reopen_at }
import ./support/saves { save_wild }
import ./support/screen { line_of, nudge_words, open_name, position_on, squares }

with test_tabs

test "a piece that's in the air when its puzzle vanishes is let go" {
  tab = open_tab("/")
  save_wild(tab, [puzzle_named("Wow").line()])
  reopen_at(tab, "Wild 1")

  // These are the first piece, and a fourth that the next puzzle lacks.
  spot = each(3.0, 10.0)
  pick_up(tab, spot, spot)
  point(tab, 7.0, 7.0)
  save_wild(tab, [])
  drop_at(tab, 7.0, 7.0)
  expect tab.is_visible("Puzzle 1 of 24") and squares(tab, "Coral") == "C4 D4 D5 E5 F5"
}

test "neither a move nor Undo in an old tab wipes out what was built in another" {
  (old_tab, tab) = (open_tab("/"), open_tab("/"))
  play(old_tab, "Mint", "down")
  play(tab, "Gold", "up left left left left")
  play(old_tab, "Mint", each("down", "ctrl+z"))
  tab.reload()
  expect squares(tab, "Gold") == "E4 F4 G4 H4 G5"
}

test "play on another puzzle in another tab leaves Undo as it was" {
  (tab, other) = (open_tab("/"), open_tab("/"))
  play(tab, "Coral", "up")
  other.click("Later puzzle")
  play(other, "Coral", "down")
  tab.click("Undo")
  expect tab.is_visible("Eye") and squares(tab, "Coral") == "C4 D4 D5 E5 F5"
}

test "if another wild puzzle takes the open one's place, the board gets its pieces" {
  tab = open_tab("/")
  save_wild(tab, [puzzle_named("Noon").line()])
  reopen_at(tab, "Wild 1")
  save_wild(tab, [puzzle_named("Wow").line()])
  expect tab.count(css(".piece")) == 4
}

test "a wild puzzle stays open, with its focus and Undo, when another is saved ahead of it" {
  (open, other) = (puzzle_named("Eye").line(), puzzle_named("Wow").line())
  tab = open_tab("/")
  save_wild(tab, [open])
  reopen_at(tab, "Wild 1")
  play(tab, "Coral", "up")
  save_wild(tab, [other, open])
  expect open_name(tab) == "Wild 2" and tab.is_focused("Coral piece")
  tab.click("Undo")
  expect squares(tab, "Coral") == "C4 D4 D5 E5 F5"
  tab.click("Earlier puzzle")
  expect open_name(tab) == "Wild 1" and tab.count(css(".piece")) == 4
}

type Deed =
  | slide
  | turn
  | undo
  | redo
  | scatter
  | start_over
  | nudge
  | pin
  | turn_line
  | change_puzzle
  | reload

test "whatever two tabs do, each shows its puzzle as it was last left in either" {
  set_time_limit(5m)
  tabs = [open_tab("/"), open_tab("/")]
  var last_left = Map<Text, (List<Text>, Text)>()
  var rng = random.new(each(0..3))
  for _ in 0..80 {
    (tab, deed) = (tabs[rng.below(2)], Deed.all[rng.below(Deed.all.size)])
    match deed {
      :slide => play(tab, "Gold", "up")
      :turn => play(tab, "Coral", "r")
      :undo => tab.press("ctrl+z")
      :redo => tab.press("ctrl+shift+z")
      :scatter => tab.press("s")
      :start_over => tab.press("o")
      :nudge => tab.press("n")
      :pin => tab.press("p")
      :turn_line => if line_of(tab).starts_with("pinned") { tab.press_in("Pinned line", "r") }
      :change_puzzle =>
        tab.click(if open_name(tab) == "Eye" { "Later puzzle" } else { "Earlier puzzle" })
      :reload => tab.reload()
    }

    if deed is not (:change_puzzle | :reload) {
      last_left[open_name(tab)] = (position_on(tab), nudge_words(tab))
    }

    for either in tabs {
      if last_left.get(open_name(either)) is some(left) {
        expect (position_on(either), nudge_words(either)) == left
      }
    }
  }
}
