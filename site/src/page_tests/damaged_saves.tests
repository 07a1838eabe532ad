// Saved text that makes no sense.
import test_tabs { open_tab }
import ./support/player { solve_first, with_eye_begun }
import ./support/saves { eye_id, json_for_eye }
import ./support/screen { framed_stars, line_of, squares }

with test_tabs

test "the page still opens if what was saved makes no sense" {
  tab = open_tab("/")
  tab.store(:local, "notebook", "[")
  tab.store(:local, "desk", `{"open": -4, "poses": {"` + eye_id + `": []}}`)
  tab.reload()
  expect squares(tab, "Coral") == "C4 D4 D5 E5 F5"
}

test "the page still plays if the scorecards make no sense" {
  tab = open_tab("/")
  far = json_for_eye("cards", `{"nudged": [[{"x": 9007199254740991, "y": 0}]]}`)
  tab.store(:local, "scorecards", each("[", far))
  tab.reload()
  solve_first(tab)
  expect framed_stars(tab) == "*"
}

test "a saved line that misses the board is ignored, and the pieces aren't" {
  tab = with_eye_begun()
  tab.click("Pin line")
  desk = tab.stored(:local, "desk") else ""
  tab.store(:local, "desk", desk.replace(`"offset":8`, `"offset":27`))
  expect line_of(tab) == "hidden" and squares(tab, "Coral") == "E4 F4 G4 D5 E5"
}
