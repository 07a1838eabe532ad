// What Undo and Redo do to the mirror.
import test_tabs { BrowserTab, css, open_tab }
import ./player { line_of, play, squares }

with test_tabs

fn click_all(tab: BrowserTab, labels: [Str]) {
  for label in labels { tab.click(label) }
}

// The mirror, and how many squares are shaded.
fn mirror_of(tab: BrowserTab) -> (Text, Int) { (line_of(tab), tab.count(css(".unpaired"))) }

const between_g_and_h = "M6.50,-2.00L6.50,14.00"

test "undoing a pin hides the line again, though it has been freed since" {
  tab = open_tab("/")
  click_all(tab, ["Pin line", "Pin line", "Undo", "Undo"])
  expect mirror_of(tab) == ("hidden", 0)
  tab.click("Redo")
  expect line_of(tab) == "pinned {between_g_and_h}"
  tab.click("Redo")
  expect mirror_of(tab) == ("free {between_g_and_h}", 5)
}

test "so does undoing a nudge's pin" {
  tab = open_tab("/")
  click_all(tab, ["Nudge me", "Nudge me", "Pin line", "Undo", "Undo"])
  expect mirror_of(tab) == ("hidden", 0)
}

test "undoing a pin shows the free line again, though it has been hidden since" {
  tab = open_tab("/")
  click_all(tab, ["Mirror line", "Pin line", each("Mirror line", "Start over"), "Undo", "Undo"])
  expect mirror_of(tab) == ("free {between_g_and_h}", 5)
  click_all(tab, ["Redo", "Redo"])
  expect mirror_of(tab) == ("hidden", 0)
}

test "undoing a move leaves the free line showing" {
  tab = open_tab("/")
  play(tab, "Gold", "down")
  click_all(tab, ["Mirror line", "Undo"])
  expect squares(tab, "Gold") == "I5 J5 K5 L5 K6" and line_of(tab).starts_with("free")
}
