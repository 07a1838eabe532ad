import ./sketch { drawn }

test "an outline goes clockwise round the corners, a little inside the edge" {
  expect outline(drawn("#./##"), inset: 0.1, radius: 0.0)
    == "M0.40,-0.40L0.40,0.60L1.40,0.60L1.40,1.40L-0.40,1.40L-0.40,-0.40Z"
}

test "a hole has a loop of its own, which goes the other way" {
  expect outline(drawn("###/#.#/###"), inset: 0.0, radius: 0.0)
    .ends_with("ZM0.50,0.50L0.50,1.50L1.50,1.50L1.50,0.50Z")
}

expect creases(drawn("##")) == "M0.50,-0.30L0.50,0.30"
