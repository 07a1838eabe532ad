// Which squares are marked at a nudge's step 2.
import test_tabs { BrowserTab, css, open_tab }
import ./support/player { drop_at, nudge_times, pick_up, play, point, reopen_at }
import ./support/screen { expect_marks, named, pin_words, squares }

with test_tabs

fn expect_marked(tab: BrowserTab, names: Str) {
  expect_marks(tab, ".wanted", named(names).map(cell => (cell.x, cell.y)))
}

fn eye_at_step_two() -> BrowserTab {
  tab = open_tab("/")
  nudge_times(tab, 2)
  tab
}

test "Eye marks just Coral's twins, also after a reload and after a waiting piece has moved" {
  tab = eye_at_step_two()
  if each(false, true) { tab.reload() }
  if each(false, true) { play(tab, "Gold", "left") }
  expect squares(tab, "Coral") == "D7 E7 E8 F8 G8"
  expect pin_words(tab) == "Level, through row 7"
  expect_marked(tab, "E6 F6 G6")
  expect tab.count(css(".unpaired")) == 13 and tab.is_visible("13 shaded squares lack a twin.")
}

test "Reviver marks just Coral's twins" {
  tab = open_tab("/")
  reopen_at(tab, "Reviver")
  nudge_times(tab, 2)
  expect squares(tab, "Coral") == "E7 E8 F8 G8 F9 G9"
  expect_marked(tab, "I7 H8 I8 H9")
  expect tab.count(css(".unpaired")) == 20 and tab.is_visible("20 shaded squares lack a twin.")
}

const waiting_twins = "D1 M12 K13 L13 M13 N13"

test "every piece's twins are marked while Coral or the line has moved, or the step has passed" {
  tab = eye_at_step_two()
  play(tab, "Coral", "left")
  expect_marked(tab, "D6 E6 F6 {waiting_twins}")
  tab.press("right")
  expect_marked(tab, "E6 F6 G6")

  // The line now runs between rows 7 and 8.
  tab.press_in("Pinned line", "down")
  expect_marked(tab, "D8 F7 G7 D2 A1 B1 C1 D1 M13 K14 L14 M14 N14")
  tab.press("up")
  expect_marked(tab, "E6 F6 G6")

  tab.click("Nudge me")
  tab.click("Undo")
  expect_marked(tab, "E6 F6 G6 {waiting_twins}")
}

test "once two waiting pieces are joined, the marks are theirs" {
  tab = eye_at_step_two()
  play(tab, "Mint", "right ".repeat(10) + "up ".repeat(10))
  expect squares(tab, "Mint") == "N3 K4 L4 M4 N4"
  expect_marked(tab, "E6 F6 G6")
  play(tab, "Gold", "down")
  expect_marked(tab, "K12 L12 M12 N12 M11 N11 K10 L10 M10 N10")
}

test "carrying a waiting piece keeps the marks, and carrying Coral or the line doesn't" {
  tab = eye_at_step_two()
  pick_up(tab, 11.0, 0.0)
  point(tab, 9.0, 3.0)
  expect_marked(tab, "E6 F6 G6")
  drop_at(tab, 11.0, 0.0)

  pick_up(tab, 5.0, 7.0)
  point(tab, 5.0, 9.0)
  expect_marked(tab, waiting_twins)
  drop_at(tab, 5.0, 7.0)

  pick_up(tab, 10.0, 6.0)
  point(tab, 10.0, 6.5)
  expect_marked(tab, "D8 F7 G7 D2 A1 B1 C1 D1 M13 K14 L14 M14 N14")
}
