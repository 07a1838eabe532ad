// Why an answer's mirror line can't be far from its first piece.
part of solver

// Which column, row or diagonal a square is in. Neighbors differ by one at most.
spec fn stripe(slant: Slant, cell: Cell) -> Int {
  match slant {
    :upright => cell.x
    :level => cell.y
    :rising => cell.x + cell.y
    :falling => cell.x - cell.y
  }
}

// The stripes of any two twins add up to this.
spec fn stripe_sum(mirror: Mirror) -> Int {
  if mirror.slant is :upright | :level { mirror.offset } else { 2 * mirror.offset }
}

// No more than `bridge` stripes lie between the piece and its reflection.
spec fn is_in_reach(mirror: Mirror, piece: [Cell], bridge: Int) -> Bool {
  (any cell in piece {
    stripe_sum(mirror) - 2 * stripe(mirror.slant, cell) <= bridge + 1
  })
    and (any cell in piece {
      2 * stripe(mirror.slant, cell) - stripe_sum(mirror) <= bridge + 1
    })
}

proof fn line_is_in_reach(pieces: [List<Cell>], target: Answer, mirror: Mirror) {
  require pieces.size > 0, every piece in pieces { is_polyomino(piece) }
  require is_held_still(target, pieces), is_symmetric_about(mirror, target.shape)

  spec area = pieces.sum(piece => piece.size)
  claim is_in_reach(mirror, pieces[0], max(area - 2 * pieces[0].size, 0))

  (first, slant, shape) = (pieces[0], mirror.slant, target.shape)
  area_is_kept(pieces, target.laid)
  prove every i in 0..pieces.size { is_connected(target.laid[i]) } by {
    stays_connected(target.poses[i], pieces[i], target.laid[i])
  }

  lowest = first.min_by(cell => stripe(slant, cell)) else never
  highest = first.max_by(cell => stripe(slant, cell)) else never
  (low, high) = (stripe(slant, lowest), stripe(slant, highest))
  if 2 * high < stripe_sum(mirror) {
    gap_is_bridged(target, mirror, first, high, stripe_sum(mirror) - high)
  }

  if 2 * low > stripe_sum(mirror) {
    gap_is_bridged(target, mirror, first, stripe_sum(mirror) - low, low)
  }
}

proof fn area_is_kept(pieces: [List<Cell>], laid: [List<Cell>]) {
  require laid.size == pieces.size, every i in 0..laid.size { laid[i].size == pieces[i].size }
  claim laid.flat_map(piece => piece).size == pieces.sum(piece => piece.size)

  if laid.size > 0 { area_is_kept(pieces[..laid.size - 1], laid[..laid.size - 1]) }
}

// A piece on one side of a gap, its reflection on the other, and a square for each stripe in
// between are all different squares of the answer.
proof fn gap_is_bridged(target: Answer, mirror: Mirror, piece: [Cell], near: Int, far: Int) {
  spec slant = mirror.slant
  spec shape = target.shape

  require is_symmetric_about(mirror, shape), every other in target.laid { is_connected(other) }
  require piece.size > 0, piece.all_distinct(cell => cell), every cell in piece { shape.has(cell) }
  require near < far, near + far == stripe_sum(mirror)
  require (every cell in piece { stripe(slant, cell) <= near })
    or (every cell in piece { stripe(slant, cell) >= far })

  claim 2 * piece.size + (far - near - 1) <= shape.size

  near_side = shape.filter(cell => stripe(slant, cell) <= near)
  far_side = shape.filter(cell => stripe(slant, cell) >= far)
  if stripe(slant, piece[0]) <= near {
    pigeonhole(piece, cell => cell, near_side)
    twins_need_room(mirror, piece, far_side)
  } else {
    pigeonhole(piece, cell => cell, far_side)
    twins_need_room(mirror, piece, near_side)
  }

  prove every number in (near + 1)..far {
    any cell in shape { stripe(slant, cell) == number }
  } by {
    no_stripe_is_empty(target, slant, near_side[0], number, far_side[0])
  }

  stripes_take_squares(shape, slant, near, far)
}

proof fn no_stripe_is_empty(target: Answer, slant: Slant, below: Cell, number: Int, above: Cell) {
  require every piece in target.laid { is_connected(piece) }
  require target.shape.has(below), target.shape.has(above)
  require stripe(slant, below) < number < stripe(slant, above)
  claim any cell in target.shape { stripe(slant, cell) == number }

  if any cell in target.shape { stripe(slant, cell) == number } { return }

  // An empty stripe would be a wall that no two neighbors lie across.
  prove every a in target.shape {
    every b in target.shape {
      if are_neighbors(a, b) { (stripe(slant, a) < number) == (stripe(slant, b) < number) }
    }
  }

  answer_is_uniform(target, cell => stripe(slant, cell) < number)
}

// What's the same for any two neighbors in an answer is the same all over it.
proof fn answer_is_uniform(target: Answer, side: fn(Cell) -> Bool) {
  require every piece in target.laid { is_connected(piece) }
  require every a in target.shape {
    every b in target.shape {
      if are_neighbors(a, b) { side(a) == side(b) }
    }
  }

  claim every a in target.shape {
    every b in target.shape { side(a) == side(b) }
  }

  prove every piece in target.laid {
    every a in piece {
      every b in piece { side(a) == side(b) }
    }
  } by {
    prove piece.map(cell => [cell]).flat_map(square => square) == piece
    prove every cell in piece { target.shape.has(cell) }
    joined_is_uniform(piece.map(cell => [cell]), side)
  }

  joined_is_uniform(target.laid, side)
}

proof fn stripes_take_squares(shape: [Cell], slant: Slant, near: Int, far: Int) {
  require near < far
  require every number in (near + 1)..far {
    any cell in shape { stripe(slant, cell) == number }
  }

  decreases far - near
  claim shape.count(cell => stripe(slant, cell) <= near)
      + (far - near - 1)
      + shape.count(cell => stripe(slant, cell) >= far)
    <= shape.size

  if near + 1 < far { stripes_take_squares(shape, slant, near + 1, far) }
}
