// Whether some pieces, as they lie, are an answer.
import ./grid { Cell }
import ./joins { group_of, holds_together, stands_apart }
import ./mirror { Mirror, is_symmetric_about, line_of_symmetry }

pub type Verdict = apart | lopsided | twins(Mirror)

// All the squares of the pieces, with the seams forgotten.
pub fn merged(pieces: [List<Cell>]) -> List<Cell> { pieces.flat_map(piece => piece) }

spec fn is_whole(group: [Int], pieces: [List<Cell>]) -> Bool {
  every index in 0..pieces.size { group.has(index) }
}

pub fn judge(pieces: [List<Cell>]) -> Verdict {
  require pieces.size > 0
  spec shape = pieces.flat_map(piece => piece)
  claim if result is :apart {
    any group: List<Int> {
      group.has(0) and stands_apart(group, pieces) and not is_whole(group, pieces)
    }
  } else {
    any group: List<Int> { holds_together(group, pieces) and is_whole(group, pieces) }
  }

  claim if result is :twins(mirror) { is_symmetric_about(mirror, shape) }

  // Nobody's answer is ever turned down.
  claim if result is :lopsided {
    every mirror: Mirror { not is_symmetric_about(mirror, shape) }
  }

  joined = group_of(0, pieces)
  for index in 0..pieces.size {
    if not joined.has(index) { return :apart }
  }

  if line_of_symmetry(merged(pieces)) is some(mirror) { :twins(mirror) } else { :lopsided }
}
