// Why it's enough to find the answers in which the first piece is held still: any other can be
// moved back into one of those.
part of answer

// The bounds here only keep the sums within an Int.
spec fn is_within(cell: Cell, limit: Int) -> Bool {
  cell.x.abs() <= limit and cell.y.abs() <= limit
}

// Where a pose takes a square.
spec fn image(pose: Pose, cell: Cell) -> Cell {
  opaque

  claim if is_within(pose.at, 1000) and is_within(cell, 1000) { carries(pose, cell, result) }

  if not (is_within(pose.at, 1000) and is_within(cell, 1000)) { return cell }
  (x, y) = match pose.facing.turns {
    0 => (cell.x, cell.y)
    1 => (-cell.y, cell.x)
    2 => (-cell.x, -cell.y)
    3 => (cell.y, -cell.x)
  }

  Cell { x: pose.at.x + if pose.facing.is_flipped { -x } else { x }, y: pose.at.y + y }
}

spec fn images(pose: Pose, cells: List<Cell>) -> List<Cell> {
  opaque

  claim result.size == cells.size
  claim if is_within(pose.at, 1000) and every cell in cells { is_within(cell, 1000) } {
    lays(pose, cells, result)
  }

  cells.map(cell => image(pose, cell))
}

// One pose, and then another.
spec fn combined(first: Pose, second: Pose) -> Pose {
  opaque

  claim if is_within(first.at, 1000) and is_within(second.at, 1000) {
    every a: Cell {
      every b: Cell {
        every c: Cell {
          if carries(first, a, b) and carries(second, b, c) { carries(result, a, c) }
        }
      }
    }
  }

  turns = first.facing.turns
    + if first.facing.is_flipped { 4 - second.facing.turns } else { second.facing.turns }
  is_flipped = first.facing.is_flipped != second.facing.is_flipped
  Pose { facing: Facing { turns: turns % 4, is_flipped }, at: image(second, first.at) }
}

spec fn inverse(pose: Pose) -> Pose {
  opaque

  require is_within(pose.at, 100)
  claim is_within(result.at, 100)
  claim every a: Cell {
    every b: Cell { carries(pose, a, b) == carries(result, b, a) }
  }

  facing = if pose.facing.is_flipped {
    pose.facing
  } else {
    Facing { turns: (4 - pose.facing.turns) % 4 }
  }

  Pose { facing, at: image(Pose { facing, at: origin }, Cell { x: -pose.at.x, y: -pose.at.y }) }
}

// Where a pose takes a mirror line.
spec fn mirror_image(pose: Pose, mirror: Mirror) -> Mirror {
  opaque

  require is_within(pose.at, 100), mirror.offset.abs() <= 100

  var (slant, offset) = (mirror.slant, mirror.offset)
  if pose.facing.turns >= 2 { offset = -offset }
  if pose.facing.turns % 2 == 1 {
    (slant, offset) = match slant {
      :upright => (Slant.level, offset)
      :level => (Slant.upright, -offset)
      :rising => (Slant.falling, -offset)
      :falling => (Slant.rising, offset)
    }
  }

  if pose.facing.is_flipped {
    (slant, offset) = match slant {
      :upright => (Slant.upright, -offset)
      :level => (Slant.level, offset)
      :rising => (Slant.falling, -offset)
      :falling => (Slant.rising, -offset)
    }
  }

  Mirror { slant, offset: offset + slant.measure(pose.at) }
}

proof fn stays_symmetric(pose: Pose, mirror: Mirror, shape: [Cell], moved: [Cell]) {
  require is_within(pose.at, 100), shape.size > 0, is_on_board(shape)
  require is_symmetric_about(mirror, shape), covers_exactly(pose, shape, moved)
  claim any other: Mirror { is_symmetric_about(other, moved) }

  prove every cell in moved { has_twin(mirror_image(pose, mirror), cell, moved) }
}

// An answer is still one when all of its pieces are moved in the same way.
proof fn stays_an_answer(pose: Pose, target: Answer, laid: [List<Cell>]) {
  spec shape = laid.flat_map(piece => piece)

  require is_within(pose.at, 100), target.shape.size > 0, is_on_board(target.shape)
  require laid.size == target.laid.size,
    every i in 0..laid.size { lays(pose, target.laid[i], laid[i]) }

  claim shape.size == target.shape.size and covers_exactly(pose, target.shape, shape)
  claim is_joined(laid) and has_no_overlap(laid)
  claim any mirror: Mirror { is_symmetric_about(mirror, shape) }

  stays_joined(pose, target.laid, laid)
  whole_is_laid(pose, target.laid, laid)
  prove every later in 0..laid.size {
    every earlier in 0..later {
      every cell in laid[earlier] { not laid[later].has(cell) }
    }
  }

  prove every mirror: Mirror {
    if is_symmetric_about(mirror, target.shape) {
      any other: Mirror { is_symmetric_about(other, shape) }
    }
  } by {
    stays_symmetric(pose, mirror, target.shape, shape)
  }
}

proof fn whole_is_laid(pose: Pose, pieces: [List<Cell>], laid: [List<Cell>]) {
  require laid.size == pieces.size, every i in 0..laid.size { lays(pose, pieces[i], laid[i]) }
  claim lays(pose, pieces.flat_map(piece => piece), laid.flat_map(piece => piece))

  if laid.size > 0 {
    whole_is_laid(pose, pieces[..laid.size - 1], laid[..laid.size - 1])
  }
}

proof fn poses_are_near(pieces: [List<Cell>], target: Answer) {
  require every piece in pieces { is_polyomino(piece) }
  require are_posed(pieces, target.poses, target.laid), is_on_board(target.shape)
  claim every i in 0..pieces.size { is_within(target.poses[i].at, 100) } by {
    prove target.shape.has(target.laid[i][0])
      and carries(target.poses[i], pieces[i][0], target.laid[i][0])
  }
}

// The same answer, moved so that its first piece lies as it's given.
spec fn moved_back(target: Answer, pieces: [List<Cell>]) -> Answer {
  opaque

  require pieces.size > 0, every piece in pieces { is_polyomino(piece) }
  require are_posed(pieces, target.poses, target.laid), is_on_board(target.shape)
  claim is_held_still(result, pieces)
  claim covers_exactly(target.poses[0], result.shape, target.shape)

  poses_are_near(pieces, target)
  back = inverse(target.poses[0])
  laid = target.laid.map(piece => images(back, piece))
  prove every piece in target.laid {
    every cell in piece { target.shape.has(cell) }
  }

  prove every i in 0..laid.size { lays(back, target.laid[i], laid[i]) }
  prove target.shape.has(target.laid[0][0])
  stays_an_answer(back, target, laid)
  poses = target.poses.map(pose => combined(pose, back)).with_item_at(0, unmoved)
  prove laid[0] == pieces[0]
  prove are_posed(pieces, poses, laid)
  Answer { poses, laid, shape: laid.flat_map(piece => piece) }
}

proof fn congruence_carries_on(known: [Cell], shape: [Cell], pose: Pose, moved: [Cell]) {
  require are_congruent(known, shape), covers_exactly(pose, shape, moved)
  require is_within(pose.at, 100), is_on_board(moved), any cell in known { is_within(cell, 100) }
  claim are_congruent(known, moved)

  prove every first: Pose {
    if covers_exactly(first, known, shape) { covers_exactly(combined(first, pose), known, moved) }
  } by {
    from = known.first_where(cell => is_within(cell, 100)) else never
    via = shape.first_where(cell => carries(first, from, cell)) else never
    to = moved.first_where(cell => carries(pose, via, cell)) else never
    prove is_within(to, 100) and is_within(via, 200) and is_within(first.at, 300)
  }
}

pub proof fn holding_still_loses_nothing(pieces: [List<Cell>], answers: [Answer]) {
  require pieces.size > 0, every piece in pieces { is_polyomino(piece) }
  require every answer in answers { answer.shape.has(pieces[0][0]) }
  require every target: Answer {
    if is_held_still(target, pieces) { is_listed(target.shape, answers) }
  }

  claim lists_every_answer(pieces, answers)

  prove every target: Answer {
    if are_posed(pieces, target.poses, target.laid) and is_on_board(target.shape) {
      is_listed(target.shape, answers)
    }
  } by {
    still = moved_back(target, pieces)
    known = answers.first_where(answer => are_congruent(answer.shape, still.shape)) else never
    poses_are_near(pieces, target)
    congruence_carries_on(known.shape, still.shape, target.poses[0], target.shape)
  }
}

pub proof fn laid_answer_is_listed(
  pieces: [List<Cell>],
  answers: [Answer],
  poses: [Pose],
  laid: [List<Cell>],
  shape: [Cell],
) {
  require lists_every_answer(pieces, answers), are_posed(pieces, poses, laid)
  require shape == laid.flat_map(piece => piece), is_on_board(shape)
  require is_joined(laid),
    has_no_overlap(laid),
    any mirror: Mirror { is_symmetric_about(mirror, shape) }
  require max(laid.size, shape.size) <= Size.max_items()
  require every piece in laid { piece.size <= Size.max_items() }
  claim is_listed(shape, answers)

  this_answer_is_listed(pieces, answers, Answer { poses, laid, shape })
}

proof fn this_answer_is_listed(pieces: [List<Cell>], answers: [Answer], target: Answer) {
  require lists_every_answer(pieces, answers)
  require are_posed(pieces, target.poses, target.laid), is_on_board(target.shape)
  claim is_listed(target.shape, answers)
}

// An answer is still one when it's slid, even from off the board.
proof fn slides_whole(slide: Pose, target: Answer, laid: [List<Cell>]) {
  spec shape = laid.flat_map(piece => piece)

  require slide.facing == unmoved.facing, laid.size == target.laid.size
  require every i in 0..laid.size { lays(slide, target.laid[i], laid[i]) }

  claim lays(slide, target.shape, shape) and covers_exactly(slide, target.shape, shape)
  claim is_joined(laid) and has_no_overlap(laid)

  stays_joined(slide, target.laid, laid)
  whole_is_laid(slide, target.laid, laid)
}

// Two shapes on the board that are both like a third are like each other.
pub proof fn alike_through(first: [Cell], shared: [Cell], second: [Cell]) {
  require is_on_board(first), is_on_board(shared), is_on_board(second)
  require are_congruent(first, shared), are_congruent(second, shared)
  claim are_congruent(first, second)

  if first.is_empty() { return }

  prove every pose: Pose {
    if covers_exactly(pose, second, shared) { are_congruent(first, second) }
  } by {
    from = second.first_where(cell => carries(pose, cell, shared[0])) else never
    congruence_carries_on(first, shared, inverse(pose), second)
  }
}
