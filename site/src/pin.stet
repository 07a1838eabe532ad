// The mirror lines that a player can pin: those that cross the board.
import ./grid { board_size }
import ./mirror { Mirror, Slant }

pub type Pin = Mirror where crosses_board(it)

// The offsets of the first and last lines of a slant that cross the board.
pub fn offsets_on_board(slant: Slant) -> (Int, Int) {
  last = board_size - 1
  if slant is :falling { (-last, last) } else { (0, 2 * last) }
}

pub fn crosses_board(mirror: Mirror) -> Bool {
  (low, high) = offsets_on_board(mirror.slant)
  low <= mirror.offset <= high
}
