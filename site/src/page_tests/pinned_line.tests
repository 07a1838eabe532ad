// Pinning the mirror line, and sliding and turning it.
import test_tabs { css, open_tab, wait }
import ./support/player { board, drop_at, pick_up, pixels, play, point, with_eye_begun }
import ./support/screen { expect_marks, line_of, pin_words, squares }

with test_tabs

const through_row_5 = "M-2.00,4.00L14.00,4.00"

test "Pin line shows the most promising line, and holds it through moves, Scatter and a reload" {
  tab = with_eye_begun()
  tab.click("Pin line")
  expect line_of(tab) == "pinned {through_row_5}"
  expect tab.is_visible("6 shaded squares lack a twin.") and tab.count(css(".unpaired")) == 6
  expect_marks(tab, ".wanted", [(7, 3)])

  play(tab, "Gold", "r right right")
  expect line_of(tab) == "pinned {through_row_5}"
  tab.click("Scatter")
  tab.reload()
  expect line_of(tab) == "pinned {through_row_5}"
  for button in ["Pin line", "Mirror line"] {
    expect tab.attribute(button, "aria-pressed") == "true"
  }
}

test "unpinning frees the line, and Undo and Redo retrace it" {
  tab = with_eye_begun()
  tab.click("Pin line")
  tab.click("Undo")
  expect line_of(tab) == "hidden" and tab.is_disabled("Undo")
  tab.click("Redo")
  tab.click("Scatter")
  tab.click("Pin line")
  expect line_of(tab) == "free M6.50,-2.00L6.50,14.00"
  tab.click("Undo")
  expect line_of(tab) == "pinned {through_row_5}" and squares(tab, "Coral") == "C4 D4 D5 E5 F5"
  tab.click("Redo")
  expect line_of(tab) == "free M6.50,-2.00L6.50,14.00"
}

test "turning the mirror off frees the line, and Undo pins it again" {
  tab = with_eye_begun()
  tab.click("Pin line")
  tab.click("Mirror line")
  expect line_of(tab) == "hidden"
  tab.click("Undo")
  expect line_of(tab) == "pinned {through_row_5}"
  tab.click("Redo")
  expect line_of(tab) == "hidden"
  tab.click("Mirror line")
  expect line_of(tab) == "free {through_row_5}"
}

test "a pinned line belongs to its puzzle, and is the same in every tab" {
  (tab, other) = (with_eye_begun(), open_tab("/"))
  tab.click("Pin line")
  expect line_of(other) == "pinned {through_row_5}"
  tab.click("Later puzzle")
  expect line_of(tab) == "hidden"
  tab.click("Earlier puzzle")
  expect line_of(tab) == "pinned {through_row_5}"
  other.click("Mirror line")
  expect line_of(tab) == "hidden"
}

type Means = mouse | touch | keyboard

test "the line slides by mouse, touch or keyboard, and the marks follow it" {
  tab = with_eye_begun()
  tab.click("Pin line")
  match each(Means.mouse, Means.touch, Means.keyboard) {
    :mouse => {
      pick_up(tab, 11.0, 4.2)
      point(tab, 11.0, 7.0)
      expect pin_words(tab) == "Level, through row 8"
        and tab.is_visible("15 shaded squares lack a twin.")
      drop_at(tab, 10.0, 4.7)
    }
    :touch => {
      tab.finger_down(board, pixels(tab, 1.0), pixels(tab, 3.7))
      tab.finger_move(board, pixels(tab, 1.0), pixels(tab, 4.2))
      tab.finger_up()
    }
    :keyboard => tab.press("down")
  }

  expect tab.is_visible("11 shaded squares lack a twin.") and tab.count(css(".unpaired")) == 11
  expect_marks(tab, ".wanted", [(5, 4), (7, 4), (3, 5), (4, 6), (5, 6), (6, 6)])
  tab.click("Undo")
  expect pin_words(tab) == "Level, through row 5"
  tab.click("Redo")
  tab.click("Scatter")
  tab.reload()
  expect pin_words(tab) == "Level, between rows 5 and 6"
  expect line_of(tab) == "pinned M-2.00,4.50L14.00,4.50"
}

test "the line turns through all four slants and back, and no piece turns with it" {
  tab = with_eye_begun()
  tab.focus("Coral piece")
  tab.press("p")
  expect tab.is_focused("Pinned line") and tab.is_disabled("Flip")
  round = ["Falling, from D1 to N11", "Upright, between columns G and H", "Rising, from A12 to L1"]
  for expected in round[..] + ["Level, through row 5"] {
    tab.click("Turn right")
    expect pin_words(tab) == expected
  }

  tab.press("e")
  expect pin_words(tab) == round[2] and squares(tab, "Coral") == "E4 F4 G4 D5 E5"
}

test "a first tap selects the line, and later ones turn it under the finger" {
  tab = with_eye_begun()
  tab.click("Pin line")
  tab.focus("Gold piece")
  for expected in ["Level, through row 5", "Falling, from H1 to N7", "Upright, through column L"] {
    tab.finger_down(board, pixels(tab, 11.0), pixels(tab, 4.0))
    tab.finger_up()
    expect pin_words(tab) == expected
  }
}

test "Tab reaches the line, and it stops at the last line of the board" {
  tab = with_eye_begun()
  tab.click("Pin line")
  tab.press_in("Mint piece", "tab")
  for _ in 0..10 { tab.press("up") }

  expect pin_words(tab) == "Level, through row 1"
  pick_up(tab, 9.0, 0.0)
  drop_at(tab, 9.0, 14.0)
  expect pin_words(tab) == "Level, through row 14"
}

test "a piece under the line can be dragged, and the line by its head over a piece" {
  tab = with_eye_begun()
  tab.click("Pin line")
  pick_up(tab, 3.0, 4.0)
  drop_at(tab, 0.0, 4.0)
  expect squares(tab, "Coral") == "B4 C4 D4 A5 B5" and pin_words(tab) == "Level, through row 5"
  wait(1s)
  tab.click(css("h1"))
  pick_up(tab, -0.06, 4.0)
  drop_at(tab, -0.06, 5.0)
  expect squares(tab, "Coral") == "B4 C4 D4 A5 B5" and pin_words(tab) == "Level, through row 6"
  expect tab.is_focused("Pinned line") and tab.is_disabled("Flip")
}

test "a line turns in the hand, and a second finger doesn't disturb it" {
  tab = with_eye_begun()
  tab.click("Pin line")
  tab.finger_down(board, pixels(tab, 11.0), pixels(tab, 4.0))
  tab.finger_down(board, pixels(tab, 4.0), pixels(tab, 3.0), finger: 2)
  tab.finger_move(board, pixels(tab, 4.0), pixels(tab, 1.0), finger: 2)
  tab.finger_up(finger: 2)
  tab.finger_move(board, pixels(tab, 11.0), pixels(tab, 9.0))
  tab.press("r")
  tab.finger_up()
  expect pin_words(tab) == "Falling, from C1 to N12" and squares(tab, "Coral") == "E4 F4 G4 D5 E5"
  tab.click("Undo")
  expect pin_words(tab) == "Level, through row 5"
}

test "a drag of the line leaves no trace if it's called off, or the line is freed meanwhile" {
  (tab, other) = (with_eye_begun(), open_tab("/"))
  tab.click("Pin line")
  pick_up(tab, 11.0, 4.0)
  point(tab, 11.0, 9.0)
  key = each("escape", "m", "ctrl+z", "")
  if key == "" { other.click("Pin line") } else { tab.press(key) }

  drop_at(tab, 11.0, 10.0)
  expect line_of(tab) == if key == "escape" { "pinned {through_row_5}" } else { "hidden" }
}
