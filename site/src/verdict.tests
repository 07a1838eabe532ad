import ./sketch { sketched }

test "seams are ignored" { expect judge(sketched("aaab/abbb")) is :twins(_) }

test "a symmetric shape isn't an answer if its pieces only meet at corners" {
  expect judge(sketched("a.b/.c.")) == :apart
  expect judge(sketched("a.b/ccc")) == :twins(Mirror { slant: :upright, offset: 2 })
}

test "two pairs aren't one shape, though every piece touches another" {
  expect judge(sketched("ab.cd")) == :apart
}

test "a hole off the line spoils a symmetric outline" {
  expect judge(sketched("aaaaa/a.bbb/ccbbb/ccccc")) == :lopsided
}
