import random
import ./brute_force
import ./grid { border, origin }
import ./search { mismatched_pieces }
import ./sketch { drawn }

fn expect_same_as_brute_force(pieces: [List<Cell>]) {
  answers = solve(pieces, 10_000) else panic("too many answers")
  brute_force.expect_answers(pieces, answers.map(answer => answer.shape))
}

// Each choice adds a square to the piece.
fn grown(choices: [u8]) -> List<Cell> {
  var cells: List<Cell> = [origin]
  for choice in choices {
    spots = border(cells)
    cells.push(spots[choice % spots.size])
  }

  cells
}

const trio = ["####/#...", "##./.##/.#.", "##./.#./.##"]

test "it finds just what brute force does for three lopsided pieces" {
  expect_same_as_brute_force(trio.map(drawn))
}

test "it finds the answer whose line is as far as can be from the first piece" {
  expect_same_as_brute_force(each(["#", "#", "#####"], ["#", "#", "##./.##/..#"]).map(drawn))
}

test "it finds just what brute force does for small pieces" (a: u8, b: [u8; 2], c: [u8; 3]) {
  set_time_limit(5m)
  expect_same_as_brute_force([grown(c), grown([a]), grown(b)])
}

// These are often symmetric before the last piece is placed, and the line can miss the first.
test "it finds just what brute force does for four small pieces, whichever comes first" {
  set_time_limit(5m)
  var pieces = ["#", "#", "##", "##./.##"].map(drawn)
  pieces.rotate_left(each(1..4))
  expect_same_as_brute_force(pieces)
}

test "it finds just what brute force does for four pieces such as the page searches out" {
  set_time_limit(5m)
  var rng = random.new(each(0..4))
  expect_same_as_brute_force(mismatched_pieces([6, 6, 6, 6], edit rng))
}

test "four single squares make the three symmetric tetrominoes" {
  expect solve(["#", "#", "#", "#"].map(drawn), 99)?.size == 3
}

test "it gives up on a set with more answers than the limit" {
  expect solve(["#", "#", "#", "#"].map(drawn), 3) is not none
  expect solve(["#", "#", "#", "#"].map(drawn), 2) is none
}
