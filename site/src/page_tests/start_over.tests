// What Start over clears, and what it keeps.
import test_tabs { BrowserTab, css, open_blank_tab, open_tab }
import ./support/player {
  amber_plume, azure_plume, drop_at, lay, make_answer, nudge_times, open_cabinet, pick_up, play,
  point, puzzle_named, reopen_at, solve_first,
}
import ./support/saves { save_wild }
import ./support/screen {
  eye_at_first, framed_stars, line_of, nudge_words, pin_words, squares, table_of,
}

with test_tabs

fn join_coral_and_gold(tab: BrowserTab) {
  play(tab, "Coral", "r r f up right")
  play(tab, "Gold", "r r f down left left left left")
  expect squares(tab, "Coral") == "E4 F4 G4 D5 E5" and squares(tab, "Gold") == "G5 E6 F6 G6 H6"
}

test "Start over clears Eye's table, and one Undo brings back the pieces and the line" {
  tab = open_tab("/")
  expect tab.is_disabled("Start over") and table_of(tab) == eye_at_first
  join_coral_and_gold(tab)
  tab.click("Pin line")
  if each(true, false) { tab.click("Start over") } else { tab.press("o") }
  expect tab.is_disabled("Start over") and table_of(tab) == eye_at_first

  tab.click("Undo")
  expect squares(tab, "Coral") == "E4 F4 G4 D5 E5" and squares(tab, "Gold") == "G5 E6 F6 G6 H6"
  expect pin_words(tab) == "Level, through row 5"
  tab.click("Redo")
  expect table_of(tab) == eye_at_first
}

test "Solos loses its step and line in both tabs, and its nudges begin again" {
  tab = open_tab("/")
  reopen_at(tab, "Solos")
  other = open_tab("/")
  first = table_of(tab)
  nudge_times(tab, 3)
  tab.click("Start over")
  for either in [tab, other] {
    expect table_of(either) == first
    either.reload()
    expect table_of(either) == first and either.is_disabled("Start over")
  }

  tab.click("Nudge me")
  expect table_of(tab) == first + ["Step 1 of 3: a hidden answer’s line is diagonal."]
  tab.click("Nudge me")
  expect squares(tab, "Coral") == "F6 G6 E7 F7 E8 E9"
    and pin_words(tab) == "Falling, from A1 to N14"
  expect table_of(other) == table_of(tab)
}

test "a first nudge is enough to start Reviver over, and Undo doesn't bring back a step" {
  tab = open_tab("/")
  reopen_at(tab, "Reviver")
  first = table_of(tab)
  tab.click("Nudge me")
  tab.click("Start over")
  expect table_of(tab) == first and tab.is_disabled("Undo")

  nudge_times(tab, 3)
  expect nudge_words(tab).starts_with("Step 3 of 4")
  pair = table_of(tab)[..5]
  tab.click("Start over")
  tab.click("Undo")
  expect table_of(tab)[..5] == pair and nudge_words(tab) == ""
  expect tab.is_visible("2 of 4 pieces are joined along an edge.")
  tab.click("Nudge me")
  expect nudge_words(tab).starts_with("Step 1 of 4") and table_of(tab)[..5] == pair
}

test "starting over while a moth hatches keeps the moth" {
  set_time_limit(2m)
  tab = open_tab("/")
  join_coral_and_gold(tab)
  tab.click("Am I warm?")
  play(tab, "Mint", "f right right up up up up up up left")
  expect squares(tab, "Mint") == "H4 H5 I5 J5 K5" and tab.count(css(".hatching")) == 1
  tab.click("Start over")
  expect table_of(tab) == eye_at_first
  expect tab.texts(css(".finds h3")) == ["1 of 3 answers found"]
  expect tab.texts(css(".frame .name")) == ["Amber Plume"]
  open_cabinet(tab)
  expect tab.is_visible("Eye, 1 of 3 found") and tab.count(css(".case .mounted")) == 1
}

test "starting Eye over leaves Noon at its step" {
  tab = open_tab("/")
  tab.click("Later puzzle")
  nudge_times(tab, 2)
  tab.click("Earlier puzzle")
  play(tab, "Gold", "up")
  tab.click("Start over")
  tab.click("Later puzzle")
  expect nudge_words(tab).starts_with("Step 2 of 3") and squares(tab, "Coral") == "G8 H8 F9 G9 H9"
  expect pin_words(tab) == "Upright, through column G"
}

type Mess = selection | free_line | pin | unpinned | nudge | move | reply

fn make_mess(tab: BrowserTab, mess: Mess) {
  match mess {
    :selection => tab.focus("Gold piece")
    :free_line => tab.press("m")
    :pin => tab.press("p")
    :unpinned => for _ in 0..2 { tab.press("p") }
    :nudge => tab.press("n")
    :move => {
      play(tab, "Gold", "up")
      tab.reload()
    }
    :reply => play(tab, "Gold", "up left left left left w")
  }

  expect table_of(tab) != eye_at_first
}

test "any one change is enough to start over from, in a wild puzzle too" {
  set_time_limit(2m)
  tab = open_tab("/")
  if each(false, true) {
    save_wild(tab, [puzzle_named("Eye").line()])
    reopen_at(tab, "Wild 1")
  }

  for mess in Mess.all {
    make_mess(tab, mess)
    tab.click("Start over")
    expect table_of(tab) == eye_at_first and tab.is_disabled("Start over")
  }
}

test "another tab follows, whatever it was showing" {
  set_time_limit(2m)
  (tab, other) = (open_tab("/"), open_tab("/"))
  for mess in Mess.all {
    make_mess(other, mess)
    tab.focus("Mint piece")
    tab.click("Start over")
    expect table_of(other) == eye_at_first and other.is_disabled("Start over")
  }
}

test "a tab on another puzzle is left alone, even when it comes to the one that was started over" {
  (tab, other) = (open_tab("/"), open_tab("/"))
  other.click("Later puzzle")
  play(other, "Gold", "up m")
  before = table_of(other)
  play(tab, "Gold", "up o")
  expect table_of(other) == before and not other.is_disabled("Undo")
  other.click("Earlier puzzle")
  expect line_of(other).starts_with("free")
}

test "a piece that looks the same after half a turn is nothing to start over from" {
  tab = open_tab("/")
  reopen_at(tab, "Solos")
  first = table_of(tab)
  play(tab, "Mint", "r r down right")
  tab.reload()
  expect table_of(tab) == first and tab.is_disabled("Start over")
}

test "starting over keeps a star, gives none back, and costs no other" {
  set_time_limit(5m)
  tab = open_tab("/")
  make_answer(tab, "Eye", 2)
  tab.click("Nudge me")
  tab.click("Start over")
  if each(false, true) { tab.click("Nudge me") }
  tab.reload()
  make_answer(tab, "Eye", 0)
  make_answer(tab, "Eye", 1)
  expect framed_stars(tab) == "*-*"
}

test "steps count from the latest start over, and the forfeit from the first nudge" {
  set_time_limit(2m)
  tab = open_tab("/")
  for presses in [2, 1] {
    nudge_times(tab, presses)
    tab.click("Start over")
  }

  nudge_times(tab, 2)
  tab.reload()
  expect nudge_words(tab).starts_with("Step 2 of 3") and squares(tab, "Coral") == amber_plume[0]
  tab.click("Nudge me")
  lay(tab, amber_plume)
  expect tab.texts(css(".frame .name")) == ["Amber Plume"] and framed_stars(tab) == "-"
  tab.click("Nudge me")
  expect nudge_words(tab).starts_with("Step 1 of 3")
  nudge_times(tab, 2)
  expect squares(tab, "Gold") == azure_plume[1]
}

test "starting over doesn't take back a question" {
  set_time_limit(2m)
  tab = open_tab("/")
  play(tab, "Gold", "up left left left left w o")
  solve_first(tab)
  expect framed_stars(tab) == "-"
}

test "the key drops a piece that's in the air, and takes the focus off it" {
  set_time_limit(2m)
  tab = open_tab("/")
  pick_up(tab, 3.0, 4.0)
  point(tab, 7.0, 7.0)
  expect tab.is_focused("Coral piece")
  tab.press("o")
  drop_at(tab, 7.0, 7.0)
  expect table_of(tab) == eye_at_first and tab.is_focused("Board")
  tab.press("tab")
  expect tab.is_focused("Coral piece")
}

test "a finger can start over, and How to play explains it" {
  tab = open_blank_tab()
  tab.add_touch_screen()
  tab.resize(360, 640)
  tab.visit("/")
  for _ in 0..2 { tab.tap("Nudge me") }

  tab.tap("Start over")
  expect table_of(tab) == eye_at_first
  tab.tap("How to play")
  expect tab.texts(css(".advice dt")).has("Start over") and tab.has_text(css(".keys"), "Start over")
}
