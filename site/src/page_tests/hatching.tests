// The tap that makes an answer leaves its moth to be seen.
import json
import test_tabs { BrowserTab, css, open_blank_tab, wait }
import ../catalog
import ../grid { Cell }
import ../pose { Facing, Pose }
import ./support/player { board, pixels, play }

with test_tabs

fn open_on_phone(reduces_motion: Bool) -> BrowserTab {
  tab = open_blank_tab()
  tab.add_touch_screen()
  tab.resize(390, 800)
  tab.set_reduced_motion(reduces_motion)
  tab.visit("/")
  tab
}

test "the tap that turns the last piece into place doesn't press a button that appears under it" {
  tab = open_on_phone(each(false, true))
  play(tab, "Mint", "r down down right right right")
  play(tab, "Coral", "down ".repeat(9))
  play(tab, "Gold", "left ".repeat(5) + "down ".repeat(7))
  play(tab, "Mint", "left left left")
  wait(1s)
  tab.finger_down(board, pixels(tab, 7.2), pixels(tab, 12.0))
  tab.finger_up()
  wait(2s)
  expect tab.texts(css(".caption h2")) == ["Amber Plume"]
}

// Lays out the first puzzle so that turning Mint about this square makes an answer.
fn lay_one_turn_short(tab: BrowserTab, x: Int, y: Int) {
  poses: List<Pose> = [
    Pose { facing: Facing {}, at: Cell { x: x - 4, y: y + 1 } },
    Pose { facing: Facing {}, at: Cell { x: x - 2, y: y - 1 } },
    Pose { facing: Facing { turns: 1 }, at: Cell { x, y } },
  ]
  saved = Map.of(catalog.puzzles[..1], puzzle => (puzzle.id(), poses))
  tab.store(:local, "desk", `{"poses": ` + json.encode(saved) + "}")
}

test "wherever the winning tap lands, the moth stays to be seen" {
  set_time_limit(5m)
  tab = open_on_phone(each(false, true))
  for y in 10..=12 {
    for x in 5..=11 by 2 {
      lay_one_turn_short(tab, x, y)
      tab.focus("Mint piece")
      tab.finger_down(board, pixels(tab, F64(x)), pixels(tab, F64(y)))
      tab.finger_up()
      expect tab.texts(css(".caption h2")) == ["Amber Plume"]
    }
  }

  wait(2s)
  tab.tap("Next puzzle")
  expect tab.is_visible("Puzzle 2 of 24")
}
