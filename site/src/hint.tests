import ./sketch { drawn, sketched }

const attempt = "aabbb..cc/..b....c./..bb....."

test "the line follows the joined pieces, and a loose piece is shaded but asks for no twins" {
  hint = hint_for(sketched(attempt))
  expect hint.mirror == Mirror { slant: :upright, offset: 4 }
  expect hint.unpaired == drawn("//...#") + drawn(".......##/.......#")
  expect hint.wanted == drawn("//.#")
}

test "lifting a piece leaves the line where it was, and its twins alone" {
  hint = hint_for(sketched(attempt), lifted: 0)
  expect hint.mirror == Mirror { slant: :upright, offset: 4 }
  expect Set.of(hint.wanted).same_as(Set.of(drawn("##//.#")))
}

test "with nothing joined, the line is chosen for all the pieces" {
  expect hint_for(sketched("a...b/aa.bb")).unpaired.is_empty()
}

test "of two pairs, the line follows the one that has the first piece" {
  hint = hint_for(sketched("bbc..aad/b....a.d"))
  expect hint.mirror == Mirror { slant: :upright, offset: 12 }
  expect hint.unpaired == drawn("##/#") + drawn("..#") and hint.wanted.is_empty()
}

const trio = "aa..bbccc/a.....d../......dd."

test "the line follows three joined pieces, though the first piece isn't among them" {
  hint = hint_for(sketched(trio))
  expect hint.mirror == Mirror { slant: :upright, offset: 12 }
  expect hint.unpaired == drawn("##/#") + drawn("//.......#")
  expect hint.wanted == drawn("//.....#")
}

test "lifting the loose piece of four only takes away its shading" {
  hint = hint_for(sketched(trio), lifted: 0)
  expect hint == Hint { ..hint_for(sketched(trio)), unpaired: drawn("//.......#") }
}

test "a twin that would be off the board isn't asked for" {
  hint = hint_for(sketched("a./b./cc/c./d./d."))
  expect hint.mirror == Mirror { slant: :upright, offset: 0 }
  expect hint.unpaired == drawn("//.#") and hint.wanted.is_empty()
}
