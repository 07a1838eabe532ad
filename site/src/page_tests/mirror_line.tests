// The free mirror line, and the squares that it shades and marks.
import test_tabs { BrowserTab, css, open_tab }
import ./support/player { nudge_times, pick_up, play, point, reopen_at }
import ./support/screen { expect_marks }

with test_tabs

// Coral and Gold make a symmetric pair in columns 2 to 7 of rows 3 and 4.
//     ccgggg
//     .cccg.
fn with_a_pair() -> BrowserTab {
  tab = open_tab("/")
  play(tab, "Gold", "up left left left left")
  tab
}

test "the mirror appears on request, and shades just what lacks a twin" {
  tab = with_a_pair()
  expect tab.is_visible("2 of 3 pieces are joined along an edge.")
  expect tab.count(css(".board .mirror-line")) == 0
  tab.click("Mirror line")
  expect tab.attribute(css(".board .mirror-line"), "d") == "M4.50,-2.00L4.50,14.00"
  expect_marks(tab, ".unpaired", [(8, 9), (5, 10), (6, 10), (7, 10), (8, 10)])
  expect_marks(tab, ".wanted", [])

  // Mint lies under them, with one square hanging down on the left.
  play(tab, "Mint", "r r left left left up up up up up")
  expect tab.is_visible("All joined, but the sides don’t match yet.")
  expect tab.is_visible("Just 1 shaded square lacks a twin.")
  expect_marks(tab, ".unpaired", [(3, 6)])
  expect_marks(tab, ".wanted", [(6, 6)])
  tab.press("m")
  expect_marks(tab, ".unpaired", [])
}

test "lifting a piece shows the squares that it was covering for" {
  tab = with_a_pair()
  tab.press("m")
  pick_up(tab, 6.0, 3.0)
  point(tab, 10.0, 1.0)
  expect_marks(tab, ".wanted", [(6, 3), (7, 3), (6, 4)])

  // Those are three of Coral's, and all five of Mint's.
  expect tab.is_visible("8 shaded squares lack a twin.")
}

test "a fourth piece completes a discovery, and the mirror shows the gap when it's lifted" {
  tab = open_tab("/")
  reopen_at(tab, "Wow")
  nudge_times(tab, 4)

  // This lies in columns 4 to 9 of rows 4 to 8.
  //     .m..l.
  //     mmllll
  //     m.gl.c
  //     mggggc
  //     mgcccc
  play(tab, "Lilac", "up ".repeat(7) + "left left left")
  expect tab.texts(css(".finds h3")) == ["1 of 3 answers found"]
  tab.click("Keep looking")
  tab.click("Pin line")
  expect tab.is_visible("Every square has a twin.")
  pick_up(tab, 8.0, 5.0)
  point(tab, 11.0, 1.0)
  expect_marks(tab, ".unpaired", [(5, 4), (4, 5), (5, 5), (6, 6)])
  expect_marks(tab, ".wanted", [(8, 4), (9, 5), (8, 5), (7, 6)])
}
