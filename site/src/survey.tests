import ./catalog { puzzles }

test "the catalog is just what the search finds" {
  set_time_limit(5m)
  expect puzzles.map(puzzle => puzzle.line()) == survey().lines().map(line => "{line}")
}
