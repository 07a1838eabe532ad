test "a puzzle's line reads back" {
  line = "##/#. ## #: aab/cab"
  expect Puzzle.from_line(line)?.line() == line
  expect Puzzle.from_line(line)?.id() == "##/#. ## #"
}

test "a line is refused if it has no answer, too few pieces, or an answer of other pieces" {
  expect Puzzle.from_line(each("", "##/#. ## #:", "## #: aab", "##/#. ## #: aaa/cbb")) is none
}

test "a line is refused if an answer lies apart, is lopsided, or is another one mirrored" {
  expect Puzzle.from_line("##/#. ## #: " + each("aa.b/ca.b", "aab/.ab/.c.", "aab/cab baa/bac"))
    is none
}

test "a line with a sketch and no pieces is refused" { expect Puzzle.from_line(": .") is none }
