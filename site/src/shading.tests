import ./sketch { drawn, sketched }

const attempt = "aabbb..cc/..b....c./..bb....."

test "the line follows the joined pieces, and a loose piece is shaded but asks for no twins" {
  shading = shading_for(sketched(attempt))
  expect shading.mirror == Mirror { slant: :upright, offset: 4 }
  expect shading.unpaired == drawn("//...#") + drawn(".......##/.......#")
  expect shading.wanted == drawn("//.#")
}

test "lifting a piece leaves the line where it was, and its twins alone" {
  shading = shading_for(sketched(attempt), lifted: 0)
  expect shading.mirror == Mirror { slant: :upright, offset: 4 }
  expect Set.of(shading.wanted).same_as(Set.of(drawn("##//.#")))
}

test "with nothing joined, the line is chosen for all the pieces" {
  expect shading_for(sketched("a...b/aa.bb")).unpaired.is_empty()
}

test "of two pairs, the line follows the one that has the first piece" {
  shading = shading_for(sketched("bbc..aad/b....a.d"))
  expect shading.mirror == Mirror { slant: :upright, offset: 12 }
  expect shading.unpaired == drawn("##/#") + drawn("..#") and shading.wanted.is_empty()
}

const trio = "aa..bbccc/a.....d../......dd."

test "the line follows three joined pieces, though the first piece isn't among them" {
  shading = shading_for(sketched(trio))
  expect shading.mirror == Mirror { slant: :upright, offset: 12 }
  expect shading.unpaired == drawn("##/#") + drawn("//.......#")
  expect shading.wanted == drawn("//.....#")
}

test "lifting the loose piece of four only takes away its shading" {
  shading = shading_for(sketched(trio), lifted: 0)
  expect shading == Shading { ..shading_for(sketched(trio)), unpaired: drawn("//.......#") }
}

test "a twin that would be off the board isn't asked for" {
  shading = shading_for(sketched("a./b./cc/c./d./d."))
  expect shading.mirror == Mirror { slant: :upright, offset: 0 }
  expect shading.unpaired == drawn("//.#") and shading.wanted.is_empty()
}
