// What a player does, for the page tests. Columns and rows count from 0.
import json
import test_tabs { BrowserTab, becomes_true, css, open_tab }
import ../../catalog
import ../../grid { Cell, board_squares, border, bounds, centered, origin, steps }
import ../../layout { Layout, is_on_board }
import ../../pose { Pose, facings, pose_onto, unmoved }
import ../../puzzle { Puzzle }
import ../../solver { solve }
import ../../tile { Tint }
import ./screen { laid_on, named, squares }

pub const board = css(".board")

// Where Coral, Gold and Mint lie in two of Eye's answers.
pub const amber_plume = ["D7 E7 E8 F8 G8", "E6 F6 G6 H6 G7", "H7 I7 J7 K7 H8"]
pub const azure_plume = ["D7 E7 E8 F8 G8", "E6 F6 G6 H6 F7", "H7 I7 J7 K7 H8"]

pub fn pixels(tab: BrowserTab, square: F64) -> F64 {
  (square + 0.5) * tab.bounding_box(board).width / 14.0
}

pub fn point(tab: BrowserTab, x: F64, y: F64) {
  tab.point_at(board, pixels(tab, x), pixels(tab, y))
}

pub fn pick_up(tab: BrowserTab, x: F64, y: F64) {
  point(tab, x, y)
  tab.pointer_down()
}

pub fn drop_at(tab: BrowserTab, x: F64, y: F64) {
  point(tab, x, y)
  tab.pointer_up()
}

pub fn play(tab: BrowserTab, tint: Str, keys: Str) {
  tab.focus("{tint} piece")
  for key in keys.words() { tab.press(key) }
}

// Puzzles are numbered from 0, and the wild ones follow the catalog's.
fn number_of(name: Str) -> Int {
  if name.strip_prefix("Wild ")?.to_int() is some(place) { return catalog.names.size + place - 1 }
  catalog.names.find_where(known => known == name) else panic("no puzzle is called {name}")
}

pub fn puzzle_named(name: Str) -> Puzzle { catalog.puzzles[number_of(name)] }

// Comes back to the page with this puzzle open.
pub fn reopen_at(tab: BrowserTab, name: Str) {
  tab.store(:local, "desk", `{"open": ` + "{number_of(name)}}")
  tab.reload()
}

pub fn open_cabinet(tab: BrowserTab) { tab.click(css("footer button", showing: "Cabinet")) }

pub fn go_to(tab: BrowserTab, name: Str) {
  open_cabinet(tab)
  tab.click(css(".case", showing: name))
}

pub fn eye_and_noon() -> (BrowserTab, BrowserTab) {
  (eye, noon) = (open_tab("/"), open_tab("/"))
  noon.click("Later puzzle")
  (eye, noon)
}

pub fn nudge_times(tab: BrowserTab, presses: Int) {
  for _ in 0..presses { tab.click("Nudge me") }
}

// From Eye's opening layout, this makes an answer whose line is level.
//     .gggg...
//     cc.gmmmm
//     .cccm...
pub fn solve_first(tab: BrowserTab) {
  play(tab, "Gold", "up up left left left left left")
  play(tab, "Mint", "r r up up up up up up up")
}

pub fn poses_on(pieces: [List<Cell>], laid: [List<Cell>]) -> List<Pose> {
  List.filled_by(pieces.size, i => pose_onto(pieces[i], laid[i]) else panic("that isn't piece {i}"))
}

fn save_board(tab: BrowserTab, name: Str, poses: List<Pose>) {
  number = number_of(name)
  var saved = Map<Text, List<Pose>>()
  saved[catalog.puzzles[number].id()] = poses
  tab.store(:local, "desk", `{"open": ` + "{number}, " + `"poses": ` + json.encode(saved) + "}")
}

// Opens a catalog puzzle with Coral, Gold and Mint on these squares.
pub fn set_out(tab: BrowserTab, name: Str, places: [Str]) {
  laid = places.map(place => named(place))
  save_board(tab, name, poses_on(puzzle_named(name).pieces, laid))
  tab.reload()
}

// Makes one of a catalog puzzle's answers by a move of the last piece, which starts a square out of
// place. The answer lies in one of the eight facings.
pub fn make_answer(tab: BrowserTab, name: Str, which: Int, way: Int = 0) {
  puzzle = puzzle_named(name)
  answer = puzzle.answers[which]
  facing = Pose { facing: facings[way], at: origin }
  placing = facing.moved(Cell { x: 2, y: 2 }.minus(bounds(facing.lay(answer.shape)).corner))
  poses = poses_on(puzzle.pieces, answer.laid.map(piece => placing.lay(piece)))
  var layout = Layout(puzzle.pieces, poses)
  last = poses.size - 1
  layout.slide(last, steps[1])
  save_board(tab, name, layout.poses())
  play(tab, Tint.all[last].title, "up")
  expect tab.count(css(".hatching")) == 1
}

// Takes a piece to these squares by the keys alone, so it works even if nothing can be saved.
pub fn steer(tab: BrowserTab, index: Int, goal: [Cell]) {
  tint = Tint.all[index].title
  tab.focus("{tint} piece")
  for key in "r r r f r r r".words() {
    if outline_of(named(squares(tab, tint))) == outline_of(goal) { break }
    tab.press(key)
  }

  laid = laid_on(tab)
  var routes = Deque<(Layout, Text)>(), seen = Set<Cell>()
  routes.push_back((Layout(laid, laid.map(_ => unmoved)), ""))
  while routes.pop_front() is some((layout, keys)) {
    corner = bounds(layout.pieces[index].cells).corner
    if corner == bounds(goal).corner { return play(tab, tint, keys) }
    if seen.has(corner) { continue }
    seen.add(corner)
    for way, key in ["right", "down", "left", "up"] {
      var next = layout
      next.slide(index, steps[way])
      routes.push_back((next, "{keys} {key}"))
    }
  }

  panic("{tint} can't get there")
}

fn outline_of(cells: [Cell]) -> List<(Int, Int)> {
  corner = bounds(cells).corner
  cells.map(cell => (cell.x - corner.x, cell.y - corner.y)).sorted()
}

// Steers Coral, Gold and Mint to these squares, in that order.
pub fn lay(tab: BrowserTab, places: [Str]) {
  for index, place in places { steer(tab, index, named(place)) }
}

// Builds an answer, or its first pieces, as near the middle as the waiting pieces allow.
pub fn build(tab: BrowserTab, answer: [List<Cell>]) {
  waiting = laid_on(tab)
  corner = bounds(answer.flat_map(piece => piece)).corner
  goal = board_squares
      .sorted_by(spot => spot.squared_distance(Cell { x: 4, y: 5 }))
      .map(spot => answer.map(piece => unmoved.moved(spot.minus(corner)).lay(piece)))
      .first_where(laid => is_clear(laid, waiting))
    else panic("there's no room")
  for index, piece in goal { steer(tab, index, piece) }
}

// No piece is in the way of an earlier one, and none that's left over touches what's built.
fn is_clear(goal: [List<Cell>], waiting: [List<Cell>]) -> Bool {
  rim = border(goal.flat_map(piece => piece))
  if waiting[goal.size..].any(piece => piece.any(cell => rim.has(cell))) { return false }
  for index, piece in goal {
    later = waiting[index + 1..].flat_map(other => other)
    if piece.any(cell => later.has(cell) or not is_on_board(cell)) { return false }
  }

  true
}

// Builds the first answer that the pieces on the board have.
pub fn solve_unaided(tab: BrowserTab) {
  answers = solve(laid_on(tab).map(piece => centered(piece)), 3) else panic("too many answers")
  build(tab, answers[0].laid)
  expect tab.count(css(".hatching")) == 1
}

pub fn search_for_three(tab: BrowserTab) {
  open_cabinet(tab)
  tab.click("Search for three pieces")
  expect becomes_true(30s, () => tab.count(css("dialog")) == 0)
}

// Mint is dealt where Coral has to go.
pub fn find_azure_brocade(noon: BrowserTab) {
  play(noon, "Mint", "down down")
  lay(noon, ["G8 H8 F9 G9 H9", "H5 I5 H6 G7 H7", "E5 F5 F6 F7 F8"])
  expect noon.texts(css(".frame .name")) == ["Azure Brocade"]
}

// Coral and Gold are joined as in one of Eye's answers, and Mint waits in a corner.
pub fn with_eye_begun() -> BrowserTab {
  tab = open_tab("/")
  set_out(tab, "Eye", ["E4 F4 G4 D5 E5", "G5 E6 F6 G6 H6", "D13 A14 B14 C14 D14"])
  tab
}
