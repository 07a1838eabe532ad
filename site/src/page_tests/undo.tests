// What Undo and Redo save, and what they do to the mirror.
import random
import test_tabs { BrowserTab, css, open_tab }
import ./support/player { play }
import ./support/screen { line_of, position_on, squares }

with test_tabs

fn click_all(tab: BrowserTab, labels: [Str]) {
  for label in labels { tab.click(label) }
}

// The mirror, and how many squares are shaded.
fn mirror_of(tab: BrowserTab) -> (Text, Int) { (line_of(tab), tab.count(css(".unpaired"))) }

const between_g_and_h = "M6.50,-2.00L6.50,14.00"

test "undoing a pin hides the line again, though it has been freed since" {
  tab = open_tab("/")
  click_all(tab, ["Pin line", "Pin line", "Undo", "Undo"])
  expect mirror_of(tab) == ("hidden", 0)
  tab.click("Redo")
  expect line_of(tab) == "pinned {between_g_and_h}"
  tab.click("Redo")
  expect mirror_of(tab) == ("free {between_g_and_h}", 5)
}

test "so does undoing a nudge's pin" {
  tab = open_tab("/")
  click_all(tab, ["Nudge me", "Nudge me", "Pin line", "Undo", "Undo"])
  expect mirror_of(tab) == ("hidden", 0)
}

test "undoing a pin shows the free line again, though it has been hidden since" {
  tab = open_tab("/")
  click_all(tab, ["Mirror line", "Pin line", each("Mirror line", "Start over"), "Undo", "Undo"])
  expect mirror_of(tab) == ("free {between_g_and_h}", 5)
  click_all(tab, ["Redo", "Redo"])
  expect mirror_of(tab) == ("hidden", 0)
}

test "undoing a move leaves the free line showing" {
  tab = open_tab("/")
  play(tab, "Gold", "down")
  click_all(tab, ["Mirror line", "Undo"])
  expect squares(tab, "Gold") == "I5 J5 K5 L5 K6" and line_of(tab).starts_with("free")
}

type Look = hidden | free | pinned

fn look_of(tab: BrowserTab) -> Look {
  Look.from_name(line_of(tab).cut(' ').0) else panic("the line looks some other way")
}

// How the mirror looked on each side of a step.
data Step { before: Look, after: Look }

const keys = [
  "m", "m", "p", "p", "p", "n", "o", "down", "ctrl+z", "ctrl+z", "ctrl+z", "ctrl+z", "ctrl+shift+z",
  "ctrl+shift+z",
]

test "whatever comes between, only undoing a pin or redoing a freeing sets the free line" {
  set_time_limit(5m)
  tab = open_tab("/")
  var rng = random.new(each(0..4)), done = List<Step>(), undone = List<Step>()
  for _ in 0..100 {
    (key, before, position) = (keys[rng.below(keys.size)], look_of(tab), position_on(tab))
    if key == "down" { play(tab, "Gold", key) } else { tab.press(key) }

    after = look_of(tab)
    if key == "ctrl+z" {
      step = done.pop() else continue
      is_about_a_pin = step.before == :pinned or step.after == :pinned
      expect after == if is_about_a_pin { step.before } else { before }
      undone.push(step)
    } else if key == "ctrl+shift+z" {
      step = undone.pop() else continue
      is_about_a_pin = step.before == :pinned or step.after == :pinned
      expect after == if is_about_a_pin { step.after } else { before }
      done.push(Step { before, after })
    } else if position_on(tab) != position {
      done.push(Step { before, after })
      undone.clear()
    }
  }
}

test "a move that's redone is still there after a reload" {
  tab = open_tab("/")
  play(tab, "Coral", "up")
  tab.click("Undo")
  tab.click("Redo")
  tab.reload()
  expect squares(tab, "Coral") == "C3 D3 D4 E4 F4"
}
