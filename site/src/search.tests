import ./brute_force
import ./verdict { judge, squares_of }

test "a set that's kept has lopsided, mismatched pieces, and answers that use them all" {
  var rng = random.new(7)
  var kept = 0
  for _ in 0..40 {
    puzzle = sift(mismatched_pieces([6, 6, 5], edit rng), 2) else continue
    kept += 1
    pieces = puzzle.pieces
    expect pieces.map(piece => Int(piece.size)) == [6, 6, 5]
    expect pieces.all(piece => line_of_symmetry(piece) is none)
    expect not is_same_shape(pieces[0], pieces[1])
    expect puzzle.answers.size is 1..=2
    expect Puzzle.from_line(puzzle.line())?.line() == puzzle.line()
    for answer in puzzle.answers {
      laid = answer.laid
      expect judge(laid) is :twins(_)
      expect Set.of(squares_of(laid)).size == 17
    }
  }

  expect 0 < kept < 40
}

test "a set of four that's kept reads back from its saved line with every answer" {
  set_time_limit(5m)
  var rng = random.new(0)
  puzzle = sift(mismatched_pieces([6, 6, 6, 6], edit rng), 3) else panic("this set has two answers")
  saved = Puzzle.from_line(puzzle.line()) else panic("the line was refused")
  expect saved.id() == puzzle.id()
  brute_force.expect_answers(saved.pieces, saved.answers.map(answer => answer.shape))
}
