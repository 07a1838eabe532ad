// What the mirror shows when it's laid over an attempt.
import ./grid { Cell }
import ./joins { largest_group }
import ./layout { is_on_board }
import ./mirror { Mirror, most_promising }
import ./verdict { merged }

pub data Hint {
  mirror: Mirror,
  unpaired: List<Cell>,
  // The empty squares where the attempt's missing twins belong.
  wanted: List<Cell>,
}

// A piece that's `lifted` isn't shaded and is nobody's twin. But it still counts in choosing the
// line, so that the line holds still while the player aims at it.
pub fn hint_for(pieces: [List<Cell>], lifted: Int? = none) -> Hint {
  attempt = attempt_in(pieces)
  mirror = most_promising(attempt)
  var resting = merged(pieces)
  if lifted is some(index) { resting.retain(cell => not pieces[index].has(cell)) }

  unpaired = mirror.unpaired(resting)
  twins = unpaired.filter(cell => attempt.has(cell)).map(cell => mirror.twin(cell))
  Hint { mirror, unpaired, wanted: twins.filter(is_on_board) }
}

// Once some pieces are joined, those that have been put aside mustn't pull the line toward them.
fn attempt_in(pieces: [List<Cell>]) -> List<Cell> {
  group = largest_group(pieces)
  if group.size > 1 { merged(group.map(index => pieces[index])) } else { merged(pieces) }
}
