const trio = "##../.### ####/..#. ...#/####"
const solved = ".bbbb.../aa.bcccc/.aaac..."

test "a puzzle's line reads back" {
  line = "{trio}: {solved}"
  expect Puzzle.from_line(line)?.line() == line
  expect Puzzle.from_line(line)?.id() == trio
}

test "a line is refused if it has no answer, too few pieces, or an answer of other pieces" {
  other_pieces = "{trio}: .aaaa.../bb.acccc/.bbbc..."
  line = each("", ": .", "{trio}:", "##../.### ####/..#.: aabbbb/.aaab.", other_pieces)
  expect Puzzle.from_line(line) is none
}

test "a line is refused if an answer lies apart, is lopsided, or is another one mirrored" {
  apart = ".bbbb..../aa.b.cccc/.aaa.c..."
  lopsided = "aabbbb/.aaab./.cccc./.c...."
  mirrored = "{solved} ...bbbb./ccccb.aa/...caaa."
  expect Puzzle.from_line("{trio}: {each(apart, lopsided, mirrored)}") is none
}

test "a real answer makes no puzzle if a piece is symmetric, in two parts, or like another" {
  symmetric = "##: ...c.../...c.../..baa../bbbbaaa"
  split = "##.#: ...c.../...c.../......./...c.../..baa../bbbbaaa"
  repeated = ".#../####: .bbbb../aabcccc/.aaac.."
  expect Puzzle.from_line("##../.### ####/..#. {each(symmetric, split, repeated)}") is none
}

test "an answer's pieces can't lie on each other, even if the whole is symmetric" {
  dominoes = ["##", "##"].map(drawn)
  for x in 1..=2 {
    answer = Answer.of(dominoes, [pose.unmoved, pose.unmoved.moved(Cell { x, y: 0 })])
    expect (answer is none) == (x == 1)
  }
}
