import test_tabs { BrowserTab, css, open_blank_tab, wait }
import ./player { board, pixels, play }

with test_tabs

fn open_on_phone(reduces_motion: Bool) -> BrowserTab {
  tab = open_blank_tab()
  tab.add_touch_screen()
  tab.resize(390, 800)
  tab.set_reduced_motion(reduces_motion)
  tab.visit("/")
  tab
}

test "the tap that turns the last piece into place doesn't press a button that appears under it" {
  tab = open_on_phone(each(false, true))
  play(tab, "Mint", "r down down right right right")
  play(tab, "Coral", "down ".repeat(9))
  play(tab, "Gold", "left ".repeat(5) + "down ".repeat(7))
  play(tab, "Mint", "left left left")
  wait(1s)
  tab.finger_down(board, pixels(tab, 7.2), pixels(tab, 12.0))
  tab.finger_up()
  wait(2s)
  expect tab.texts(css(".caption h2")) == ["Amber Plume"]
}
