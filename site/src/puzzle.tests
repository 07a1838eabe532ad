test "a puzzle's line reads back" {
  line = "##/#. ## #: aab/cab"
  expect Puzzle.from_line(line)?.line() == line
  expect Puzzle.from_line(line)?.id() == "##/#. ## #"
}

test "a line is refused if it has no answer, too few pieces, or an answer of other pieces" {
  expect Puzzle.from_line(each("", "##/#. ## #:", "## #: aab", "##/#. ## #: aaa/cbb")) is none
}
