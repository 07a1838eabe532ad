import ./sketch { drawn, sketched }

const attempt = "aabbb..cc/..b....c./..bb....."

test "the line follows the joined pieces, and a loose piece is shaded but asks for no twins" {
  hint = hint_for(sketched(attempt))
  expect hint.mirror == Mirror { slant: :upright, offset: 4 }
  expect hint.unpaired == drawn("//...#") + drawn(".......##/.......#")
  expect hint.wanted == drawn("//.#")
}

test "lifting a piece leaves the line where it was, and its twins alone" {
  hint = hint_for(sketched(attempt), lifted: 0)
  expect hint.mirror == Mirror { slant: :upright, offset: 4 }
  expect Set.of(hint.wanted).same_as(Set.of(drawn("##//.#")))
}

test "with nothing joined, the line is chosen for all the pieces" {
  expect hint_for(sketched("a...b/aa.bb")).unpaired.is_empty()
}
