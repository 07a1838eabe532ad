import ./grid { bounds }
import ./sketch { drawn }

// A slow model, which knows nothing of mirror lines. It joins three pieces in every possible way,
// and keeps each shape that a flip leaves looking the same.
fn answers_by_brute_force(pieces: [List<Cell>]) -> List<List<Cell>> {
  var shapes = List<List<Cell>>()
  for (second, third) in [(1, 2), (2, 1)] {
    for pair in attachments(pieces[0], pieces[second]) {
      for shape in attachments(pair, pieces[third]) {
        if not survives_a_flip(shape) { continue }
        if not shapes.any(other => is_same_shape(other, shape)) { shapes.push(shape) }
      }
    }
  }

  shapes
}

fn attachments(shape: [Cell], piece: [Cell]) -> List<List<Cell>> {
  var poses = Set<Pose>()
  for spot in border(shape) {
    for facing in facings { poses.extend(piece.map(cell => facing.pinning(cell, spot))) }
  }

  laid = poses.map(pose => pose.lay(piece))
  laid.filter(cells => not cells.any(cell => shape.has(cell))).map(cells => shape + cells)
}

fn survives_a_flip(shape: [Cell]) -> Bool {
  corner = bounds(shape).corner
  facings[4..].any(facing => {
    flipped = shape.map(cell => facing.apply(cell))
    shift = corner.minus(bounds(flipped).corner)
    flipped.all(cell => shape.has(cell.plus(shift)))
  })
}

fn expect_same_as_brute_force(pieces: [List<Cell>]) {
  expected = answers_by_brute_force(pieces)
  answers = solve(pieces, 10_000) else panic("too many answers")
  expect answers.size == expected.size
  expect expected.all(shape => answers.any(answer => is_same_shape(answer.shape, shape)))
}

// Each choice adds a square to the piece.
fn grown(choices: [u8]) -> List<Cell> {
  var cells: List<Cell> = [origin]
  for choice in choices {
    spots = border(cells)
    cells.push(spots[choice % spots.size])
  }

  cells
}

const trio = ["####/#...", "##./.##/.#.", "##./.#./.##"]

test "it finds just what brute force does for three lopsided pieces" {
  expect_same_as_brute_force(trio.map(drawn))
}

test "it finds the answer whose line is as far as can be from the first piece" {
  expect_same_as_brute_force(each(["#", "#", "#####"], ["#", "#", "##./.##/..#"]).map(drawn))
}

test "it finds just what brute force does for small pieces" (a: u8, b: [u8; 2], c: [u8; 3]) {
  set_time_limit(5m)
  expect_same_as_brute_force([grown(c), grown([a]), grown(b)])
}

test "four single squares make the three symmetric tetrominoes" {
  expect solve(["#", "#", "#", "#"].map(drawn), 99)?.size == 3
}

test "it gives up on a set with more answers than the limit" {
  expect solve(["#", "#", "#", "#"].map(drawn), 3) is not none
  expect solve(["#", "#", "#", "#"].map(drawn), 2) is none
}
