import ./sketch { sketched }

test "a piece can be joined through a later one" {
  expect group_of(0, sketched("acdb")) == [0, 2, 3, 1]
}

test "the largest group needn't have the first piece" {
  expect largest_group(sketched("a.bd.c")) == [1, 3]
  expect largest_group(sketched("ac.bd")) == [0, 2]
}
