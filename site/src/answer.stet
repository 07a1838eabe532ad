// One way to make some pieces into a symmetric shape. No other kind of Answer can be made.
import ./grid { Cell, board_size, origin }
import ./joins { is_joined, stays_joined }
import ./mirror { Mirror, Slant, are_twins, has_twin, is_symmetric_about, line_of_symmetry }
import ./polyomino { is_polyomino }
import ./pose { Facing, Pose, are_congruent, carries, covers_exactly, lays, unmoved }
import ./verdict { judge, squares_of }

part proofs/answer

// Each piece, put in its pose, lies on the squares that `laid` has for it.
pub spec fn are_posed(pieces: [List<Cell>], poses: [Pose], laid: [List<Cell>]) -> Bool {
  poses.size == pieces.size
    and laid.size == pieces.size
    and every i in 0..pieces.size { lays(poses[i], pieces[i], laid[i]) }
}

pub spec fn has_no_overlap(laid: [List<Cell>]) -> Bool {
  every later in 0..laid.size {
    every earlier in 0..later {
      every cell in laid[earlier] { not laid[later].has(cell) }
    }
  }
}

pub type Answer {
  pub readonly poses: List<Pose>,
  pub readonly laid: List<List<Cell>>,
  pub readonly shape: List<Cell>,
}
  claim @shape == @laid.flat_map(piece => piece)
  claim is_joined(@laid) and has_no_overlap(@laid)
  claim any mirror: Mirror { is_symmetric_about(mirror, @shape) }

pub spec fn is_listed(shape: [Cell], answers: [Answer]) -> Bool {
  any answer in answers { are_congruent(answer.shape, shape) }
}

// It's an answer for these pieces, in which the first lies as it's given.
pub spec fn is_held_still(target: Answer, pieces: [List<Cell>]) -> Bool {
  are_posed(pieces, target.poses, target.laid) and target.poses.first() == unmoved
}

spec fn is_on_board(shape: [Cell]) -> Bool {
  every cell in shape { 0 <= cell.x < board_size and 0 <= cell.y < board_size }
}

// Whatever answer these pieces can make on the board, it's one of these, moved, turned or mirrored.
pub spec fn lists_every_answer(pieces: [List<Cell>], answers: [Answer]) -> Bool {
  every target: Answer {
    if are_posed(pieces, target.poses, target.laid) and is_on_board(target.shape) {
      is_listed(target.shape, answers)
    }
  }
}

// Whoever proposes the poses, the same judge that players face decides.
pub fn Answer.of(pieces: [List<Cell>], poses: [Pose]) -> Answer? {
  require pieces.size > 0 and poses.size == pieces.size
  claim if result is some(answer) {
    answer.poses == poses and are_posed(pieces, poses, answer.laid)
  }

  // No real answer is refused.
  claim every real: Answer {
    if are_posed(pieces, poses, real.laid) { result?.shape == real.shape }
  }

  posed = lay_all(pieces, poses)
  if any_overlap(posed) or judge(posed) is not :twins(_) { return none }
  Answer { poses, laid: posed, shape: squares_of(posed) }
}

pub fn Answer.is_made_of(self, pieces: [List<Cell>]) -> Bool {
  claim result == are_posed(pieces, @poses, @laid)

  @poses.size == pieces.size and @laid == lay_all(pieces, @poses)
}

pub fn Answer.line(self) -> Mirror {
  claim is_symmetric_about(result, @shape)

  line_of_symmetry(@shape) else panic("every answer is symmetric")
}

pub fn Answer.moved(self, step: Cell) -> Answer {
  claim lays(unmoved.moved(step), @shape, result.shape) and are_congruent(@shape, result.shape)
  claim result.laid.size == @laid.size
  claim every pieces: List<List<Cell>> {
    if are_posed(pieces, @poses, @laid) { are_posed(pieces, result.poses, result.laid) }
  }

  slide = unmoved.moved(step)
  laid = @laid.map(piece => slide.lay(piece))
  proof slides_whole(slide, self, laid)

  // It's still symmetric, about the line that has moved with it.
  line = @line()
  moved_line = Mirror { ..line, offset: line.offset + line.slant.measure(step) }
  shape = squares_of(laid)
  prove every cell in shape { has_twin(moved_line, cell, shape) }

  Answer { poses: @poses.map(pose => pose.moved(step)), laid, shape }
}

fn lay_all(pieces: [List<Cell>], poses: [Pose]) -> List<List<Cell>> {
  require poses.size == pieces.size
  claim are_posed(pieces, poses, result)
  claim every laid: List<List<Cell>> {
    if are_posed(pieces, poses, laid) { laid == result }
  }

  List.filled_by(pieces.size, index => poses[index].lay(pieces[index]))
}

fn any_overlap(laid: [List<Cell>]) -> Bool {
  claim result == not has_no_overlap(laid)

  for later in 0..laid.size {
    for earlier in 0..later {
      if laid[earlier].any(cell => laid[later].has(cell)) { return true }
    }
  }

  false
}
