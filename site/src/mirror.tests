import ./sketch { drawn }

test "a line can run through squares or between them, in any of four directions" {
  expect line_of_symmetry(drawn("###/.#.")) == Mirror { slant: :upright, offset: 2 }
  expect line_of_symmetry(drawn("####/.##.")) == Mirror { slant: :upright, offset: 3 }
  expect line_of_symmetry(drawn("##/#./##")) == Mirror { slant: :level, offset: 2 }
  expect line_of_symmetry(drawn("#../#../###")) == Mirror { slant: :rising, offset: 2 }
  expect line_of_symmetry(drawn(".###/.#../.#..")) == Mirror { slant: :falling, offset: 1 }
}

test "looking the same upside down isn't mirror symmetry" {
  expect line_of_symmetry(drawn("##./.##")) is none
}

test "a hole has to be symmetric too" {
  expect line_of_symmetry(drawn("#####/##.##/#####/#####")) is not none
  expect line_of_symmetry(drawn("#####/#.###/#####/#####")) is none
}

test "the most promising line leaves out only the odd square" {
  cells = drawn("#####/..#../..##.")
  mirror = most_promising(cells)
  expect mirror == Mirror { slant: :upright, offset: 4 }
  expect mirror.unpaired(cells) == [Cell { x: 3, y: 2 }]
}
