// What the mirror shows when it's laid over an attempt.
import ./grid { Cell, board_size }
import ./joins { is_largest_group, largest_group }
import ./layout { is_on_board }
import ./mirror { Mirror, are_twins, has_twin, most_promising, twinless_count }
import ./verdict { squares_of }

pub data Shading {
  mirror: Mirror,
  unpaired: List<Cell>,
  // The empty squares where the attempt's missing twins belong.
  wanted: List<Cell>,
}

// Once some pieces are joined, those that have been put aside mustn't pull the line toward them.
spec fn is_attempt(attempt: [Cell], pieces: [List<Cell>]) -> Bool {
  any group: List<Int> {
    is_largest_group(group, pieces)
      and attempt
        == if group.size > 1 {
          group.flat_map(index => pieces[index])
        } else {
          pieces.flat_map(piece => piece)
        }
  }
}

spec fn resting_squares(pieces: [List<Cell>], lifted: Int?) -> [Cell] {
  squares = pieces.flat_map(piece => piece)
  if lifted is some(index) and 0 <= index < pieces.size {
    squares.filter(cell => not pieces[index].has(cell))
  } else {
    squares
  }
}

// A piece that's `lifted` isn't shaded and is nobody's twin. But it still counts in choosing the
// line, so that the line holds still while the player aims at it. If some squares are
// `singled_out`, their twins are marked in place of the attempt's.
pub fn shading_for(
  pieces: [List<Cell>],
  lifted: Int? = none,
  pinned: Mirror? = none,
  singled_out: List<Cell>? = none,
) -> Shading {
  spec on_board = resting_squares(pieces, lifted)
  claim if pinned is some(line) {
    result.mirror == line
  } else {
    every other: Mirror {
      twinless_count(result.mirror, attempt_in(pieces)) <= twinless_count(other, attempt_in(pieces))
    }
  }

  claim result.unpaired == on_board.filter(cell => not has_twin(result.mirror, cell, on_board))
  claim every spot: Cell {
    is_free = 0 <= spot.x < board_size and 0 <= spot.y < board_size and not on_board.has(spot)
    result.wanted.has(spot)
      == (is_free and any cell in (singled_out else attempt_in(pieces)) {
        on_board.has(cell) and are_twins(result.mirror, cell, spot)
      })
  }

  attempt = attempt_in(pieces)
  mirror = pinned else most_promising(attempt)
  var resting = squares_of(pieces)
  if lifted is some(index) { resting.retain(cell => not pieces[index].has(cell)) }

  prove resting == on_board
  unpaired = mirror.unpaired(resting)
  asking = singled_out else attempt
  Shading {
    mirror,
    unpaired,
    wanted: twins_on_board(mirror, unpaired.filter(cell => asking.has(cell))),
  }
}

fn twins_on_board(mirror: Mirror, cells: [Cell]) -> List<Cell> {
  claim every spot: Cell {
    result.has(spot) == (is_on_board(spot) and any cell in cells { are_twins(mirror, cell, spot) })
  }

  cells.map(cell => mirror.twin(cell)).filter(is_on_board)
}

fn attempt_in(pieces: [List<Cell>]) -> List<Cell> {
  claim is_attempt(result, pieces)

  group = largest_group(pieces)
  if group.size > 1 { group.flat_map(index => pieces[index]) } else { squares_of(pieces) }
}
