import ./brute_force
import ./mirror { line_of_symmetry }
import ./pose { is_same_shape }
import ./verdict { judge }

test "each drawer has what its label says" {
  expect puzzles.size == names.size and names.size == Drawer.all.size * drawer_size
  for index, puzzle in puzzles {
    counts = (puzzle.pieces.size, puzzle.answers.size)
    match drawer_of(index) {
      :garden => expect counts == (3, 3)
      :meadow => expect counts == (3, 2)
      :forest => expect counts == (3, 1)
      :jungle => expect counts.0 == 4
    }
  }
}

test "every piece is lopsided, and unlike the others in its set" {
  for puzzle in puzzles {
    for piece in puzzle.pieces {
      expect line_of_symmetry(piece) is none
      expect puzzle.pieces.count(other => is_same_shape(other, piece)) == 1
    }
  }
}

test "every answer passes the judge, has no overlap, and is unlike all the others" {
  every_answer = puzzles.flat_map(puzzle => puzzle.answers)
  for puzzle in puzzles {
    for answer in puzzle.answers {
      expect judge(answer.laid) is :twins(_)
      expect Set.of(answer.shape).size == puzzle.pieces.sum(piece => piece.size)
      expect every_answer.count(other => is_same_shape(other.shape, answer.shape)) == 1
    }
  }
}

test "every puzzle lists just the answers that brute force finds" {
  set_time_limit(5m)
  puzzle = puzzles[each(0..puzzles.size)]
  brute_force.expect_answers(puzzle.pieces, puzzle.answers.map(answer => answer.shape))
}

expect names.all(name => name.lower_ascii().bytes.reversed() == name.lower_ascii().bytes)
