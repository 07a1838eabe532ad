import random
import ./catalog { puzzles }
import ./deal { scattered }
import ./joins { largest_group }
import ./layout { is_on_board }
import ./pose { is_same_shape }
import ./search { mismatched_pieces, sift }
import ./shading { shading_for }
import ./verdict { judge }

test "each press goes a step toward one answer, which can be finished about the pinned line" {
  set_time_limit(5m)
  var rng = random.new(2)
  wild = List.filled_by(200, _ => sift(mismatched_pieces([6, 6, 5], edit rng), 3))
  for puzzle in puzzles + wild.filter_map(kept => kept) {
    var found = Discoveries(), card = Scorecard()
    var position = Position { layout: scattered(puzzle), pin: none }
    for answer in puzzle.answers {
      expect latest(puzzle, found, card) is none
      for press in 1..=puzzle.pieces.size + 1 {
        given = next(puzzle, found, card, position) else panic("an answer is hidden")
        goal = given.start.goal
        card.note_nudge(goal.shape, given.step, Moment.epoch())
        before = replace(edit position, given.set_out(puzzle, position))
        expect given.step == min(press, puzzle.pieces.size) and latest(puzzle, found, card) == given
        expect is_same_shape(goal.shape, answer.shape) and goal.is_made_of(puzzle.pieces)
        expect goal.shape.all(cell => is_on_board(cell) and goal.shape.has(given.line.twin(cell)))
        if press == 1 or press > puzzle.pieces.size { expect position == before }
        if press == 1 { continue }

        laid = position.layout.laid()
        expect position.pin == given.line and judge(laid) is :apart
        expect largest_group(laid).size == given.step - 1
        expect laid.count(piece => goal.laid.has(piece)) == given.step - 1

        // The marks are the twins that the set-out pieces lack, and the shading is as ever.
        plain = shading_for(laid, pinned: given.line)
        shading =
          shading_for(laid, pinned: given.line, singled_out: given.singled_out(puzzle, position))
        set_out = squares_of(laid.filter(piece => goal.laid.has(piece)))
        gaps = goal.shape.filter(cell => not squares_of(laid).has(cell))
        expected = gaps.filter(cell => set_out.has(given.line.twin(cell)))
        expect Set.of(shading.wanted).same_as(Set.of(expected))
          and shading.unpaired == plain.unpaired
        if press > 2 { expect shading == plain }
      }

      found.add(answer.shape)
    }

    expect next(puzzle, found, card, position) is none
  }
}

test "a scorecard with too many steps still leaves a piece to place" {
  puzzle = puzzles[0]
  var card = Scorecard()
  for step in 1..=9 {
    card.note_nudge(puzzle.answers[0].shape, step, Moment.epoch())
  }

  position = Position { layout: scattered(puzzle), pin: none }
  expect next(puzzle, Discoveries(), card, position)?.start.shown.size == 2
}

test "a huge piece that has to wait against the others gets no marks" {
  stem = "....ccccc/".repeat(4) + "....dccdd/" + "....ddddd/".repeat(3)
  sketch = stem + "aaaaaddddbbbb/.aaaa...bbbb" + "/aaaaa...bbbbb".repeat(3)
  pieces = [
    "#####/####./#####/#####/#####", "#####/#####/#####/.####/####.",
    "####./####./#####/#####/####.", ".####/####./####./#####/#####",
  ]

  puzzle = Puzzle.from_line("{pieces.join(" ")}: {sketch}") else panic("that's a puzzle")
  given = Nudge(puzzle.answers[0], 4)
  position = given.set_out(puzzle, Position { layout: scattered(puzzle), pin: none })
  laid = position.layout.laid()
  expect largest_group(laid).size == 4

  shading = shading_for(laid, pinned: given.line, singled_out: given.singled_out(puzzle, position))
  expect not shading.wanted.is_empty()
    and shading.wanted.all(cell => given.start.goal.shape.has(cell))
}

test "after each start over, the steps begin again with the same answer, which gets no star" {
  puzzle = puzzles[18]
  position = Position { layout: scattered(puzzle), pin: none }
  shape = Nudge(puzzle.answers[1], 1).start.goal.shape
  var card = Scorecard()
  for step in 1..=each(1, 2, 4) { card.note_nudge(shape, step, Moment.epoch()) }

  for presses in [2, 4, 0, 1] {
    card.start_over()
    expect latest(puzzle, Discoveries(), card) is none
    var board = position
    for press in 1..=presses {
      given = next(puzzle, Discoveries(), card, board) else panic("an answer is hidden")
      expect given == Nudge(puzzle.answers[1], press)
      card.note_nudge(given.start.goal.shape, given.step, Moment.epoch())
      board = given.set_out(puzzle, board)
      expect latest(puzzle, Discoveries(), card) == given
    }
  }

  card.start_over()
  card.note_discovery(shape, Moment.epoch())
  expect not card.has_star(shape)
}
