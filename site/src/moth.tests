import ./catalog { puzzles }
import ./pose { Pose, facings }
import ./sketch { drawn }

test "every answer, however it lies, is the same moth and stands with left and right as twins" {
  for answer in puzzles.flat_map(puzzle => puzzle.answers) {
    for facing in facings {
      shape = Pose { facing, at: Cell { x: 5, y: 8 } }.lay(answer.shape)
      moth = Moth(shape)
      expect moth.name == Moth(answer.shape).name
      points = upright(shape, moth.angle)
      expect points.all(a => points.any(b => Point { x: -a.x, y: a.y }.minus(b).length() < 0.001))
    }
  }
}

test "the wide end goes on top" {
  expect ["###/.#.", ".#./###", "#./##/#."].map(shape => Moth(drawn(shape)).angle) == [0, -180, 90]
}
