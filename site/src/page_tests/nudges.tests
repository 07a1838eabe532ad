// What each step of a nudge says and sets out.
import test_tabs { css, open_tab, wait }
import ./support/player { make_answer, nudge_times, open_cabinet, play, reopen_at }
import ./support/saves { eye_id, save_wild }
import ./support/screen { board_of, framed_stars, line_of, nudge_words, pin_words, squares }

with test_tabs

test "Solos is given away in three steps, which a reload and another tab both show" {
  set_time_limit(2m)
  tab = open_tab("/")
  reopen_at(tab, "Solos")
  other = open_tab("/")
  dealt = board_of(tab)
  tab.click("Nudge me")
  expect nudge_words(tab) == "Step 1 of 3: a hidden answer’s line is diagonal."
  expect board_of(tab) == dealt
    and tab.is_disabled("Undo")
    and nudge_words(other) == nudge_words(tab)

  // The answer lies in columns E to J of rows 5 to 10.
  //     ..mmm.
  //     .ccmmm
  //     cc.g..
  //     cggg..
  //     cg....
  //     .g....
  tab.click("Nudge me")
  second = board_of(tab)
  tab.reload()
  for either in [tab, other] {
    expect board_of(either) == second and squares(either, "Coral") == "F6 G6 E7 F7 E8 E9"
    expect pin_words(either) == "Falling, from A1 to N14"
    expect nudge_words(either) == "Step 2 of 3: a hidden answer’s line is diagonal."
    expect either.is_visible("The line runs just like this for Coral.")
  }

  tab.click("Nudge me")
  third = board_of(tab)
  expect squares(tab, "Gold") == "H7 F8 G8 H8 F9 F10" and line_of(tab) == second[3]
  tab.click("Nudge me")
  expect board_of(tab) == third
    and nudge_words(tab) == "Step 3 of 3: a hidden answer’s line is diagonal."
  tab.click("Undo")
  expect board_of(tab) == second
  tab.click("Redo")

  play(tab, "Mint", "right ".repeat(6) + "up ".repeat(8))
  expect tab.is_visible("Every square has a twin.") and line_of(tab) == second[3]
  expect framed_stars(tab) == "-" and nudge_words(tab) == ""
}

test "a step is set out again if its pieces have moved, and Undo takes back pieces and line" {
  tab = open_tab("/")
  reopen_at(tab, "Reviver")
  dealt = board_of(tab)
  tab.click("Nudge me")
  expect nudge_words(tab) == "Step 1 of 4: a hidden answer’s line is straight."
  tab.click("Nudge me")
  tab.click("Undo")
  expect board_of(tab) == dealt and nudge_words(tab).starts_with("Step 2 of 4")
  nudge_times(tab, 2)
  expect tab.is_visible("These 2 pieces belong together, just like this.")
  pair = board_of(tab)

  play(tab, "Coral", "left left left")
  tab.click("Nudge me")
  expect board_of(tab) == pair and nudge_words(tab).starts_with("Step 3 of 4")
  tab.click("Nudge me")
  expect tab.is_visible("These 3 pieces belong together, just like this.")
  expect nudge_words(tab).starts_with("Step 4 of 4")
  tab.click("Undo")
  expect board_of(tab) == pair
}

test "a step is set out again if its line has been slid, turned or freed" {
  tab = open_tab("/")
  nudge_times(tab, 2)
  second = board_of(tab)
  for key in ["down", "r", "p", "m"] {
    expect tab.is_visible("The line runs just like this for Coral.")
    tab.press_in("Pinned line", key)
    expect not tab.is_visible("The line runs just like this for Coral.")
    tab.click("Nudge me")
    expect board_of(tab) == second and nudge_words(tab).starts_with("Step 2 of 3")
  }

  // A piece that was only waiting isn't part of the step.
  play(tab, "Mint", "up")
  tab.click("Nudge me")
  expect nudge_words(tab).starts_with("Step 3 of 3")
}

test "the first step leaves the player's own line where it's pinned" {
  tab = open_tab("/")
  tab.click("Pin line")
  before = board_of(tab)
  tab.click("Nudge me")
  expect board_of(tab) == before and nudge_words(tab).starts_with("Step 1 of 3")
}

test "a nudge stays with its answer until that's found, and then starts on the next" {
  tab = open_tab("/")
  nudge_times(tab, 2)
  make_answer(tab, "Eye", 1)
  expect nudge_words(tab) == "Step 2 of 3: a hidden answer’s line is straight."
  make_answer(tab, "Eye", 0)
  expect nudge_words(tab) == ""
  tab.click("Nudge me")
  expect nudge_words(tab) == "Step 1 of 3: a hidden answer’s line is diagonal."
  tab.click("Later puzzle")
  expect nudge_words(tab) == ""
}

test "a nudge stays with its answer when a wild puzzle gets its others back" {
  // This is Eye with just its diagonal answer, drawn far from the corner.
  far = "/".repeat(20) + ".b.../bbbb./.cccc/.aa.c/..aaa"
  tab = open_tab("/")
  save_wild(tab, ["{eye_id}: {far}"])
  reopen_at(tab, "Wild 1")
  tab.click("Nudge me")
  expect tab.count(css(".unknown")) == 1
  wait(1s)
  tab.click("Nudge me")
  expect tab.count(css(".unknown")) == 3
  expect nudge_words(tab) == "Step 2 of 3: a hidden answer’s line is diagonal."
}

test "a nudge joins two pieces of a hidden answer, which the last piece completes" {
  tab = open_tab("/")
  nudge_times(tab, 4)
  expect tab.is_visible("These 2 pieces belong together, just like this.")
  expect squares(tab, "Coral") == "D7 E7 E8 F8 G8" and squares(tab, "Gold") == "E6 F6 G6 H6 G7"
  play(tab, "Mint", "up r r" + " right".repeat(6) + " up".repeat(6))
  expect tab.texts(css(".finds h3")) == ["1 of 3 answers found"]

  nudge_times(tab, 3)
  expect squares(tab, "Gold") == "E6 F6 G6 H6 F7"
  play(tab, "Gold", "f")
  expect not tab.is_visible("These 2 pieces belong together, just like this.")
}

test "with four pieces, a fourth nudge adds a third piece, and no nudge adds the last" {
  tab = open_tab("/")
  open_cabinet(tab)
  tab.click("Wow, 0 of 3 found")
  nudge_times(tab, 2)
  for joined in [2, 3, 3] {
    tab.click("Nudge me")
    expect tab.is_visible("These {joined} pieces belong together, just like this.")
  }
}

test "a nudge toward an answer that reaches a corner leaves the last piece clear of the others" {
  pieces = "...##/####. ..##/###./#... ###./..##"
  first = "......aa/...aaaa./..ccc.../.cc...../.bb...../.b....../bb....../b......."
  second = "......aa/...aaaa./...cc.../.ccc..../.bb...../.b....../bb....../b......."
  tab = open_tab("/")
  save_wild(tab, ["{pieces}: {first} {second}"])
  reopen_at(tab, "Wild 1")
  nudge_times(tab, 3)
  expect tab.texts(css(".standing span"))[..1]
    == ["These 2 pieces belong together, just like this."]
}
