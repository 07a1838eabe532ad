import test_tabs { css, open_tab }
import ./page_tests/support/player { nudge_times }

with test_tabs

test "the page opens with the first puzzle's three pieces, and no picture of an answer" {
  tab = open_tab("/")
  expect tab.count(css(".piece")) == 3 and tab.count(css(".unknown")) == 3
  expect tab.count(css(".moth")) == 1 and tab.count(css(".teaser .moth")) == 1
}

test "the help shows two answers and a near miss, and keys don't reach the board behind it" {
  tab = open_tab("/")
  tab.click("How to play")
  expect tab.count(css("figure")) == 3 and tab.count(css("figure .mirror-line")) == 2
  tab.press("n")
  tab.press("n")
  tab.click("Close")
  expect tab.is_disabled("Undo") and tab.count(css(".nudge")) == 0
}

test "the board and its tools fit a phone's first screen" {
  tab = open_tab("/")
  tab.resize(360, 700)
  expect not tab.overflows_horizontally(css("html"))
  tools = tab.bounding_box(css(".tools"))
  expect tools.y + tools.height <= 700.0
}

test "the tools stay put and on the screen, however much is being said" {
  tab = open_tab("/")
  (width, height) = each((360, 640), (375, 667), (390, 780), (1280, 720), (1280, 800))
  tab.resize(width, height)
  quiet = tab.bounding_box(css(".tools"))
  nudge_times(tab, 3)
  tab.click("Am I warm?")
  for said in [".reply", ".count", ".nudge"] { expect tab.is_visible(css(said)) }

  expect (tab.bounding_box(css(".tools")).y - quiet.y).abs() < 0.5
  expect quiet.y + quiet.height <= F64(height) and not tab.overflows_horizontally(css("html"))
}

test "random clicking breaks nothing" {
  set_time_limit(5m)
  open_tab("/").run_random_steps(60)
}
