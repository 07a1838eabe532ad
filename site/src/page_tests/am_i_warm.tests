// What Am I warm? replies, and what it costs.
import test_tabs { BrowserTab, css, open_tab, wait }
import ../sketch { drawing_of, sketched }
import ./support/player {
  drop_at, make_answer, nudge_times, pick_up, play, point, reopen_at, set_out, solve_first,
}
import ./support/saves { eye_with_one_answer, save_wild }
import ./support/screen { framed_stars, squares }

with test_tabs

const warm = "Warm: these pieces are part of an answer you haven't found."
const already_found = "These pieces only lead to a moth you already have."
const cold = "Cold: no answer has these pieces joined like this."

fn reply(tab: BrowserTab) -> Text { tab.texts(css(".reply")).join("") }

fn ask(tab: BrowserTab) -> Text {
  tab.click("Am I warm?")
  reply(tab)
}

const peep_pair = ["D6 E6 F6 D7 E7 E8", "M10 M11 N11 M12 M13", "G6 F7 G7 F8"]

test "a second way to build an answer is warm, until the first way has found its moth" {
  tab = open_tab("/")
  set_out(tab, "Peep", peep_pair)
  expect ask(tab) == warm
  expect squares(tab, "Coral") == peep_pair[0] and tab.is_disabled("Undo")
  expect tab.texts(css(".standing .sr-only")) == ["About Coral and Mint."]
  expect tab.count(css(".meant")) == 2 and tab.count(css(".not-meant .tint-gold")) == 1

  set_out(tab, "Peep", ["E5 F5 D6 E6 F6 F7", "H4 H5 I5 H6 H7", "D7 E7 E8 F8"])
  play(tab, "Gold", "left")
  expect tab.count(css(".hatching")) == 1 and tab.count(css(".star")) == 0
  expect tab.is_disabled("Am I warm?")
  set_out(tab, "Peep", peep_pair)
  expect ask(tab) == already_found
}

test "it's warm with no room to finish, cold for another join, and can't be asked of loose pieces" {
  tab = open_tab("/")
  (coral, gold) = ("K1 K2 L2 K3 K4 L4", "B10 B11 A12 B12 A13 B13")
  set_out(tab, "Ewe", [coral, gold, "M2 N2 L3 M3"])
  expect ask(tab) == warm
  set_out(tab, "Ewe", [coral, gold, "M1 M2 N2 N3"])
  expect ask(tab) == cold
  tab.click("Scatter")
  expect tab.is_disabled("Am I warm?") and reply(tab) == ""
}

test "the reply stays while the line moves, and goes for good when any piece does" {
  (tab, other) = (open_tab("/"), open_tab("/"))
  set_out(tab, "Peep", peep_pair)
  other.reload()
  expect ask(tab) == warm
  tab.click("Pin line")
  other.press_in("Pinned line", "r")
  expect reply(tab) == warm
  mover = if each(true, false) { tab } else { other }
  play(mover, "Gold", "up")
  expect reply(tab) == "" and tab.count(css(".meant")) == 0
  mover.click("Undo")
  expect reply(tab) == ""
}

test "the reply goes as a piece is lifted" {
  tab = open_tab("/")
  set_out(tab, "Peep", peep_pair)
  expect ask(tab) == warm
  pick_up(tab, 6.0, 5.0)
  point(tab, 9.0, 2.0)
  expect reply(tab) == ""
  drop_at(tab, 9.0, 2.0)
  expect reply(tab) == ""
}

test "the key costs nothing while it can't be asked, and nor does the mirror" {
  tab = open_tab("/")
  for key in ["w", "m", "p"] { tab.press(key) }

  solve_first(tab)
  expect framed_stars(tab) == "*"
}

test "asking in one tab forfeits the hidden stars in both, and leaves the one that was earned" {
  set_time_limit(2m)
  (tab, other) = (open_tab("/"), open_tab("/"))
  solve_first(tab)
  play(other, "Mint", "right right")
  expect ask(other) == already_found
  make_answer(tab, "Eye", 1)
  make_answer(tab, "Eye", 2)
  expect framed_stars(tab) == "*--" and framed_stars(other) == "*--"
  tab.click("Later puzzle")
  make_answer(tab, "Noon", 0)
  expect framed_stars(tab) == "*"
}

test "a wild puzzle that has lost the answer is never called cold, and that answer gets no star" {
  tab = open_tab("/")
  save_wild(tab, [eye_with_one_answer])
  reopen_at(tab, "Wild 1")
  play(tab, "Gold", "up up left left left left left")
  expect ask(tab) == "Checking these pieces…"
  wait(1s)
  expect reply(tab) == warm
  play(tab, "Mint", "r r up up up up up up up")
  expect framed_stars(tab) == "-"
}

test "what help costs is said before it's asked for, and in How to play" {
  tab = open_tab("/")
  for button in ["Am I warm?", "Nudge me"] {
    expect tab.attribute(button, "aria-describedby") == "cost"
  }

  expect tab.is_visible(css("#cost")) and tab.has_text(css("#cost"), "forfeits the stars")
  tab.click("How to play")
  expect tab.has_text(css(".advice"), "A nudge forfeits the star")
  expect tab.has_text(css(".advice"), "Am I warm? forfeits")
}

test "a hand-written set of four pieces of 20 squares can be nudged and asked about" {
  set_time_limit(5m)
  sketch =
    "aaaaabbbb/aaaabbbbb/aaaaabbbb/aaaaabbbb/dadd.bbcc/ddddccccc/ddddccccc/ddddccccc/dddddcccc"
  tab = open_tab("/")
  save_wild(tab, ["{sketched(sketch).map(piece => drawing_of(piece)).join(" ")}: {sketch}"])
  reopen_at(tab, "Wild 1")
  nudge_times(tab, 2)
  for step in 3..=4 {
    tab.click("Nudge me")
    expect tab.is_visible("Wild 1") and tab.has_text(css(".nudge"), "Step {step} of 4")
    expect ask(tab) == warm
  }
}
