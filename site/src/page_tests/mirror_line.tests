import test_tabs { BrowserTab, css, open_tab }
import ./support/player { nudge_times, open_cabinet, pick_up, play, point, reopen_at }
import ./support/saves { save_wild }
import ./support/screen { expect_marks, squares }

with test_tabs

// Coral and Gold make a symmetric pair in columns 2 to 7 of rows 3 and 4.
//     ccgggg
//     .cccg.
fn with_a_pair() -> BrowserTab {
  tab = open_tab("/")
  play(tab, "Gold", "up left left left left")
  tab
}

test "the mirror appears on request, and shades just what lacks a twin" {
  tab = with_a_pair()
  expect tab.is_visible("2 of 3 pieces are joined along an edge.")
  expect tab.count(css(".board .mirror-line")) == 0
  tab.click("Mirror line")
  expect tab.attribute(css(".board .mirror-line"), "d") == "M4.50,-2.00L4.50,14.00"
  expect_marks(tab, ".unpaired", [(8, 9), (5, 10), (6, 10), (7, 10), (8, 10)])
  expect_marks(tab, ".wanted", [])

  // Mint lies under them, with one square hanging down on the left.
  play(tab, "Mint", "r r left left left up up up up up")
  expect tab.is_visible("All joined, but the sides don’t match yet.")
  expect tab.is_visible("Just 1 shaded square lacks a twin.")
  expect_marks(tab, ".unpaired", [(3, 6)])
  expect_marks(tab, ".wanted", [(6, 6)])
  tab.press("m")
  expect_marks(tab, ".unpaired", [])
}

test "lifting a piece shows the squares that it was covering for" {
  tab = with_a_pair()
  tab.press("m")
  pick_up(tab, 6.0, 3.0)
  point(tab, 10.0, 1.0)
  expect_marks(tab, ".wanted", [(6, 3), (7, 3), (6, 4)])

  // Those are three of Coral's, and all five of Mint's.
  expect tab.is_visible("8 shaded squares lack a twin.")
}

test "a nudge joins two pieces of a hidden answer, which the last piece completes" {
  tab = open_tab("/")
  nudge_times(tab, 4)
  expect tab.is_visible("These 2 pieces belong together, just like this.")
  expect squares(tab, "Coral") == "D7 E7 E8 F8 G8" and squares(tab, "Gold") == "E6 F6 G6 H6 G7"
  play(tab, "Mint", "up r r" + " right".repeat(6) + " up".repeat(6))
  expect tab.texts(css(".finds h3")) == ["1 of 3 answers found"]

  nudge_times(tab, 3)
  expect squares(tab, "Gold") == "E6 F6 G6 H6 F7"
  play(tab, "Gold", "f")
  expect not tab.is_visible("These 2 pieces belong together, just like this.")
}

test "with four pieces, a fourth nudge adds a third piece, and no nudge adds the last" {
  tab = open_tab("/")
  open_cabinet(tab)
  tab.click("Wow, 0 of 3 found")
  nudge_times(tab, 2)
  for joined in [2, 3, 3] {
    tab.click("Nudge me")
    expect tab.is_visible("These {joined} pieces belong together, just like this.")
  }
}

test "a fourth piece completes a discovery, and the mirror shows the gap when it's lifted" {
  tab = open_tab("/")
  reopen_at(tab, "Wow")
  nudge_times(tab, 4)

  // This lies in columns 4 to 9 of rows 4 to 8.
  //     .m..l.
  //     mmllll
  //     m.gl.c
  //     mggggc
  //     mgcccc
  play(tab, "Lilac", "up ".repeat(7) + "left left left")
  expect tab.texts(css(".finds h3")) == ["1 of 3 answers found"]
  tab.click("Keep looking")
  tab.click("Pin line")
  expect tab.is_visible("Every square has a twin.")
  pick_up(tab, 8.0, 5.0)
  point(tab, 11.0, 1.0)
  expect_marks(tab, ".unpaired", [(5, 4), (4, 5), (5, 5), (6, 6)])
  expect_marks(tab, ".wanted", [(8, 4), (9, 5), (8, 5), (7, 6)])
}

test "a nudge toward an answer that reaches a corner leaves the last piece clear of the others" {
  pieces = "...##/####. ..##/###./#... ###./..##"
  first = "......aa/...aaaa./..ccc.../.cc...../.bb...../.b....../bb....../b......."
  second = "......aa/...aaaa./...cc.../.ccc..../.bb...../.b....../bb....../b......."
  tab = open_tab("/")
  save_wild(tab, ["{pieces}: {first} {second}"])
  reopen_at(tab, "Wild 1")
  nudge_times(tab, 3)
  expect tab.texts(css(".standing span"))[..1]
    == ["These 2 pieces belong together, just like this."]
}
