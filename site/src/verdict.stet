// Whether some pieces, as they lie, are an answer.
import ./grid { Cell }
import ./joins { are_joined, is_joined, is_whole, stands_apart }
import ./mirror { Mirror, is_symmetric_about, line_of_symmetry }

pub type Verdict = apart | lopsided | twins(Mirror)

// All the squares of the pieces, with the seams forgotten.
pub fn squares_of(pieces: [List<Cell>]) -> List<Cell> { pieces.flat_map(piece => piece) }

pub fn judge(pieces: [List<Cell>]) -> Verdict {
  require pieces.size > 0
  spec shape = pieces.flat_map(piece => piece)
  claim (result is :apart) == not is_joined(pieces)
  claim if result is :apart {
    any group: List<Int> {
      group.has(0) and stands_apart(group, pieces) and not is_whole(group, pieces)
    }
  }

  claim if result is :twins(mirror) { is_symmetric_about(mirror, shape) }

  // Nobody's answer is ever turned down.
  claim if result is :lopsided {
    every mirror: Mirror { not is_symmetric_about(mirror, shape) }
  }

  if not are_joined(pieces) { return :apart }
  if line_of_symmetry(squares_of(pieces)) is some(mirror) { :twins(mirror) } else { :lopsided }
}
