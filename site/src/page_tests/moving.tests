// Moving the pieces by mouse, touch and keys.
import test_tabs { BrowserTab, css, open_tab, wait }
import ./support/player { board, drop_at, pick_up, pixels, play, point }
import ./support/screen { squares }

with test_tabs

const dealt = "C4 D4 D5 E5 F5"
const turned_right = "E4 D5 E5 D6 D7"
const flipped = "D4 E4 B5 C5 D5"

fn expect_centered_on(tab: BrowserTab, selector: Str, x: F64, y: F64) {
  frame = tab.bounding_box(board)
  box = tab.bounding_box(css(selector))
  expect (box.x + box.width / 2.0 - frame.x - pixels(tab, x)).abs() < 1.0
  expect (box.y + box.height / 2.0 - frame.y - pixels(tab, y)).abs() < 1.0
}

test "a dragged piece snaps to the grid, and Undo and Redo retrace it" {
  tab = open_tab("/")
  expect squares(tab, "Coral") == dealt and tab.is_disabled("Undo")
  pick_up(tab, 5.0, 4.0)
  point(tab, 6.3, 6.7)
  expect_centered_on(tab, ".landing", 4.5, 6.5)
  tab.pointer_up()
  expect squares(tab, "Coral") == "D7 E7 E8 F8 G8"
  tab.click("Undo")
  expect squares(tab, "Coral") == dealt and tab.is_disabled("Undo")
  tab.click("Redo")
  expect squares(tab, "Coral") == "D7 E7 E8 F8 G8"
  tab.click("Scatter")
  expect squares(tab, "Coral") == dealt
}

test "a first tap selects, a second turns, and a right click flips" {
  tab = open_tab("/")
  expect tab.is_disabled("Flip")
  pick_up(tab, 3.0, 4.0)
  drop_at(tab, 3.1, 4.0)
  expect squares(tab, "Coral") == dealt and tab.is_enabled("Flip")
  pick_up(tab, 3.0, 4.0)
  drop_at(tab, 3.1, 4.0)
  expect squares(tab, "Coral") == turned_right
  tab.click("Turn left")
  point(tab, 3.0, 4.0)
  tab.right_click(board)
  expect squares(tab, "Coral") == flipped
}

test "a piece is drawn on the squares that it's judged on" {
  tab = open_tab("/")
  play(tab, "Coral", "r r r r r f down")
  expect squares(tab, "Coral") == "C5 C6 D6 D7 D8"
  wait(1s)
  expect_centered_on(tab, ".board .tint-coral", 2.5, 5.5)
}

test "a piece turns in the hand, and the whole drag is one step" {
  tab = open_tab("/")
  pick_up(tab, 3.0, 4.0)
  point(tab, 1.0, 4.0)
  tab.press("r")
  wait(1s)
  for drawn in [".landing", ".board .tint-coral"] { expect_centered_on(tab, drawn, 1.5, 4.5) }

  tab.pointer_up()
  expect squares(tab, "Coral") == "C4 B5 C5 B6 B7"
  tab.click("Undo")
  expect squares(tab, "Coral") == dealt
}

test "Escape puts back a piece that's in the air" {
  tab = open_tab("/")
  pick_up(tab, 3.0, 4.0)
  point(tab, 3.0, 7.0)
  expect tab.count(css(".landing")) == 1
  tab.press("escape")
  expect tab.count(css(".landing")) == 0
  drop_at(tab, 3.0, 8.0)
  expect squares(tab, "Coral") == dealt and tab.is_disabled("Undo")
}

test "a second finger doesn't disturb a drag, and an interrupted one moves nothing" {
  tab = open_tab("/")
  tab.finger_down(board, pixels(tab, 3.0), pixels(tab, 4.0))
  tab.finger_move(board, pixels(tab, 3.0), pixels(tab, 7.0))
  tab.cancel_touch()
  expect squares(tab, "Coral") == dealt and tab.count(css(".lifted")) == 0

  tab.finger_down(board, pixels(tab, 3.0), pixels(tab, 4.0))
  tab.finger_down(board, pixels(tab, 10.0), pixels(tab, 4.0), finger: 2)
  tab.finger_move(board, pixels(tab, 10.0), pixels(tab, 1.0), finger: 2)
  tab.finger_up(finger: 2)
  tab.finger_move(board, pixels(tab, 3.0), pixels(tab, 2.0))
  tab.finger_up()
  expect squares(tab, "Coral") == "C2 D2 D3 E3 F3"
  expect squares(tab, "Gold") == "I5 J5 K5 L5 K6"
}

test "a right click on one piece doesn't flip another that a finger is holding" {
  tab = open_tab("/")
  tab.finger_down(board, pixels(tab, 3.0), pixels(tab, 4.0))
  point(tab, 10.0, 4.0)
  tab.right_click(board)
  tab.finger_up()
  expect squares(tab, "Coral") == dealt
}

type Meddling = click | right_click | mouse_drag | second_finger

test "nothing that another pointer does on the board disturbs a finger's drag" {
  set_time_limit(5m)
  tab = open_tab("/")
  for meddling in Meddling.all {
    // These are where the piece was picked up, another piece, and an empty square.
    for (x, y) in [(3.0, 4.0), (10.0, 4.0), (12.0, 12.0)] {
      tab.finger_down(board, pixels(tab, 3.0), pixels(tab, 4.0))
      tab.finger_move(board, pixels(tab, 3.0), pixels(tab, 2.0))
      point(tab, x, y)
      match meddling {
        :click => {
          tab.pointer_down()
          tab.pointer_up()
        }
        :right_click => tab.right_click(board)
        :mouse_drag => {
          tab.pointer_down()
          drop_at(tab, 7.0, 7.0)
        }
        :second_finger => {
          tab.finger_down(board, pixels(tab, x), pixels(tab, y), finger: 2)
          tab.finger_up(finger: 2)
        }
      }

      tab.finger_up()
      expect squares(tab, "Coral") == "C2 D2 D3 E3 F3" and squares(tab, "Gold") == "I5 J5 K5 L5 K6"
      tab.click("Undo")
    }
  }
}

test "an arrow hops a piece past another and stops at the edge, where it makes no Undo step" {
  tab = open_tab("/")
  play(tab, "Mint", "up up up up")
  expect squares(tab, "Mint") == "I6 F7 G7 H7 I7"
  tab.press("up")
  expect squares(tab, "Mint") == "I3 F4 G4 H4 I4"
  for keys in ["up up", "up"] {
    play(tab, "Mint", keys)
    expect squares(tab, "Mint") == "I1 F2 G2 H2 I2"
  }

  tab.click("Undo")
  expect squares(tab, "Mint") == "I2 F3 G3 H3 I3"
}
