// What a player does, for the page tests. Columns and rows count from 0.
import json
import test_tabs { BrowserTab, css }

pub const board = css(".board")

pub fn pixels(tab: BrowserTab, square: F64) -> F64 {
  (square + 0.5) * tab.bounding_box(board).width / 14.0
}

pub fn point(tab: BrowserTab, x: F64, y: F64) {
  tab.point_at(board, pixels(tab, x), pixels(tab, y))
}

pub fn pick_up(tab: BrowserTab, x: F64, y: F64) {
  point(tab, x, y)
  tab.pointer_down()
}

pub fn drop_at(tab: BrowserTab, x: F64, y: F64) {
  point(tab, x, y)
  tab.pointer_up()
}

pub fn squares(tab: BrowserTab, tint: Str) -> Text {
  tab.attribute("{tint} piece", "aria-description") else ""
}

pub fn play(tab: BrowserTab, tint: Str, keys: Str) {
  tab.focus("{tint} piece")
  for key in keys.words() { tab.press(key) }
}

// Comes back to the page with this puzzle open.
pub fn reopen_at(tab: BrowserTab, number: Int) {
  tab.store(:local, "desk", `{"open": ` + "{number}}")
  tab.reload()
}

// Replaces the saved wild puzzles, as another tab would.
pub fn save_wild(tab: BrowserTab, lines: List<Text>) {
  tab.store(:local, "wild", `{"lines": ` + json.encode(lines) + "}")
}

// From the first puzzle's opening layout, this makes an answer whose line is level.
//     .gggg...
//     cc.gmmmm
//     .cccm...
pub fn solve_first(tab: BrowserTab) {
  play(tab, "Gold", "up up left left left left left")
  play(tab, "Mint", "r r up up up up up up up")
}
