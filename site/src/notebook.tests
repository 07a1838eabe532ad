import ./catalog { puzzles }
import ./pose { Pose, facings }

test "each answer counts once, however it's turned, mirrored or moved" {
  var notebook = Notebook {}
  for puzzle in puzzles {
    for answer in puzzle.answers {
      for way, facing in facings {
        shape = Pose { facing, at: Cell { x: way, y: 3 } }.lay(answer.shape)
        expect notebook.record(puzzle, shape) == (way == 0)
      }
    }

    expect notebook.discoveries(puzzle).shapes.size == puzzle.answers.size
  }
}

test "a saved drawing that isn't an answer is ignored" {
  var notebook = Notebook {}
  notebook.drawings[puzzles[0].id()] = ["", "###", "nonsense"]
  expect notebook.discoveries(puzzles[0]).shapes.is_empty()
}

test "a discovery that its puzzle doesn't list is kept, and counts once it's listed" {
  whole = puzzles[0]
  short = Puzzle.of(whole.pieces, whole.answers[..1]) else panic("one answer is enough")
  var notebook = Notebook {}
  expect notebook.record(short, whole.answers[1].shape)
  expect notebook.record(short, whole.answers[0].shape)
  expect not notebook.record(short, whole.answers[1].shape)
  expect notebook.discoveries(short).shapes.size == 1
  expect notebook.discoveries(whole).shapes.size == 2
}
