import ./sketch { drawing_of, drawn }

const boot = "#./#./##"

fn seen(facing: Facing) -> Text { drawing_of(drawn(boot).map(cell => facing.apply(cell))) }

test "a turn looks clockwise, whether or not the shape is flipped" {
  expect seen(Facing {}.turned(1)) == "###/#.."
  expect seen(Facing {}.turned(-1)) == "..#/###"
  expect seen(Facing {}.flipped()) == ".#/.#/##"
  expect seen(Facing {}.flipped().turned(1)) == "#../###"
}

test "a flip swaps left and right, whether or not the shape is turned" {
  expect seen(Facing {}.turned(1).flipped()) == "###/..#"
}

test "a shape is itself in any pose and in any order" (facing: Facing, x: i8, y: i8) {
  moved = Pose { facing, at: Cell { x, y } }.lay(drawn(boot))
  expect is_same_shape(drawn(boot), moved.reversed())
}

test "a shape isn't another of its size, nor one that holds it" {
  expect not is_same_shape(drawn(boot), drawn("#./##/.#"))
  expect not is_same_shape(drawn(boot), drawn("#./##/##"))
}
