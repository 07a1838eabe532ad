// The two bugs that README.md describes, which the owner has chosen to leave.
import test_tabs { open_tab }
import ./support/player { go_to, pick_up, play, reopen_at }
import ./support/screen { laid_on, pin_words }

with test_tabs

test "a newly pinned line turns about the place where another puzzle's line was held" {
  tab = open_tab("/")
  tab.click("Pin line")

  // This is the top head of the line between columns G and H.
  pick_up(tab, 6.5, -0.35)
  tab.pointer_up()
  go_to(tab, "Kayak")
  tab.click("Pin line")
  tab.click("Turn right")
  expect pin_words(tab) == "Rising, from A7 to G1"
}

test "Start over makes an Undo step for a piece that lies half a turn round on its first squares" {
  tab = open_tab("/")
  reopen_at(tab, "Solos")
  first = laid_on(tab)
  play(tab, "Mint", "r r down right")
  tab.reload()
  expect tab.is_disabled("Start over")
  tab.click("Mirror line")
  tab.click("Start over")
  expect tab.is_enabled("Undo") and laid_on(tab) == first
  tab.click("Undo")
  expect laid_on(tab) == first
}
