// Every tab shows the same boards and moths.
import random
import test_tabs { css, open_tab }
import ./support/player { play, solve_first }
import ./support/screen { line_of, nudge_words, open_name, position_on, squares }

with test_tabs

test "neither a move nor Undo in an old tab wipes out what was built in another" {
  (old_tab, tab) = (open_tab("/"), open_tab("/"))
  play(old_tab, "Mint", "down")
  play(tab, "Gold", "up left left left left")
  play(old_tab, "Mint", each("down", "ctrl+z"))
  tab.reload()
  expect squares(tab, "Gold") == "E4 F4 G4 H4 G5"
}

test "play on another puzzle in another tab leaves Undo as it was" {
  (tab, other) = (open_tab("/"), open_tab("/"))
  play(tab, "Coral", "up")
  other.click("Later puzzle")
  play(other, "Coral", "down")
  tab.click("Undo")
  expect tab.is_visible("Eye") and squares(tab, "Coral") == "C4 D4 D5 E5 F5"
}

type Deed =
  | slide
  | turn
  | undo
  | redo
  | scatter
  | start_over
  | nudge
  | pin
  | turn_line
  | change_puzzle
  | reload

test "whatever two tabs do, each shows its puzzle as it was last left in either" {
  set_time_limit(5m)
  tabs = [open_tab("/"), open_tab("/")]
  var last_left = Map<Text, (List<Text>, Text)>()
  var rng = random.new(each(0..3))
  for _ in 0..80 {
    (tab, deed) = (tabs[rng.below(2)], Deed.all[rng.below(Deed.all.size)])
    match deed {
      :slide => play(tab, "Gold", "up")
      :turn => play(tab, "Coral", "r")
      :undo => tab.press("ctrl+z")
      :redo => tab.press("ctrl+shift+z")
      :scatter => tab.press("s")
      :start_over => tab.press("o")
      :nudge => tab.press("n")
      :pin => tab.press("p")
      :turn_line => if line_of(tab).starts_with("pinned") { tab.press_in("Pinned line", "r") }
      :change_puzzle =>
        tab.click(if open_name(tab) == "Eye" { "Later puzzle" } else { "Earlier puzzle" })
      :reload => tab.reload()
    }

    if deed is not (:change_puzzle | :reload) {
      last_left[open_name(tab)] = (position_on(tab), nudge_words(tab))
    }

    for either in tabs {
      if last_left.get(open_name(either)) is some(left) {
        expect (position_on(either), nudge_words(either)) == left
      }
    }
  }
}

test "two tabs keep each other's discoveries, and so does a reload" {
  set_time_limit(2m)
  (tab, other) = (open_tab("/"), open_tab("/"))
  solve_first(tab)
  play(other, "Gold", "f left")
  tab.reload()
  expect tab.texts(css(".finds h3")) == ["2 of 3 answers found"]
}
