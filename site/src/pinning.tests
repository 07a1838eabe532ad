import test_tabs { BrowserTab, css, open_tab }
import ./player { expect_marks, line_of, play, set_out, squares }

with test_tabs

const through_row_5 = "M-2.00,4.00L14.00,4.00"

fn with_eye_begun() -> BrowserTab {
  tab = open_tab("/")
  set_out(tab, 0, ["E4 F4 G4 D5 E5", "G5 E6 F6 G6 H6", "D13 A14 B14 C14 D14"])
  tab
}

test "Pin line shows the most promising line, and holds it through moves, Scatter and a reload" {
  tab = with_eye_begun()
  tab.click("Pin line")
  expect line_of(tab) == "pinned {through_row_5}"
  expect tab.is_visible("6 shaded squares lack a twin.") and tab.count(css(".unpaired")) == 6
  expect_marks(tab, ".wanted", [(7, 3)])

  play(tab, "Gold", "r right right")
  expect line_of(tab) == "pinned {through_row_5}"
  tab.click("Scatter")
  tab.reload()
  expect line_of(tab) == "pinned {through_row_5}"
  for button in ["Pin line", "Mirror line"] {
    expect tab.attribute(button, "aria-pressed") == "true"
  }
}

test "unpinning frees the line, and Undo and Redo retrace it" {
  tab = with_eye_begun()
  tab.click("Pin line")
  tab.click("Undo")
  expect line_of(tab) == "hidden" and tab.is_disabled("Undo")
  tab.click("Redo")
  tab.click("Scatter")
  tab.click("Pin line")
  expect line_of(tab) == "free M6.50,-2.00L6.50,14.00"
  tab.click("Undo")
  expect line_of(tab) == "pinned {through_row_5}" and squares(tab, "Coral") == "C4 D4 D5 E5 F5"
  tab.click("Redo")
  expect line_of(tab) == "free M6.50,-2.00L6.50,14.00"
}

test "turning the mirror off frees the line, and Undo pins it again" {
  tab = with_eye_begun()
  tab.click("Pin line")
  tab.click("Mirror line")
  expect line_of(tab) == "hidden"
  tab.click("Undo")
  expect line_of(tab) == "pinned {through_row_5}"
  tab.click("Redo")
  expect line_of(tab) == "hidden"
  tab.click("Mirror line")
  expect line_of(tab) == "free {through_row_5}"
}

test "a pinned line belongs to its puzzle, and is the same in every tab" {
  (tab, other) = (with_eye_begun(), open_tab("/"))
  tab.click("Pin line")
  expect line_of(other) == "pinned {through_row_5}"
  tab.click("Later puzzle")
  expect line_of(tab) == "hidden"
  tab.click("Earlier puzzle")
  expect line_of(tab) == "pinned {through_row_5}"
  other.click("Mirror line")
  expect line_of(tab) == "hidden"
}

test "a saved line that misses the board is ignored, and the pieces aren't" {
  tab = with_eye_begun()
  tab.click("Pin line")
  desk = tab.stored(:local, "desk") else ""
  tab.store(:local, "desk", desk.replace(`"offset":8`, `"offset":27`))
  expect line_of(tab) == "hidden" and squares(tab, "Coral") == "E4 F4 G4 D5 E5"
}
