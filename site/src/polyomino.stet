// The shapes that can be a piece.
import ./grid { Cell, longest_piece }
import ./joins { are_joined, is_joined, stays_joined }
import ./pose { Pose, lays }

pub spec fn is_connected(cells: [Cell]) -> Bool { is_joined(cells.map(cell => [cell])) }

// Some different squares, joined along edges, and all near the one that the piece turns about.
pub spec fn is_polyomino(cells: [Cell]) -> Bool {
  cells.size > 0
    and cells.all_distinct(cell => cell)
    and is_connected(cells)
    and every cell in cells {
      cell.x.abs() < longest_piece and cell.y.abs() < longest_piece
    }
}

pub fn can_be_piece(cells: [Cell]) -> Bool {
  claim result == is_polyomino(cells)

  for at, cell in cells {
    if cells[..at].has(cell) or max(cell.x.abs(), cell.y.abs()) >= longest_piece { return false }
  }

  cells.size > 0 and are_joined(cells.map(cell => [cell]))
}

pub proof fn stays_connected(pose: Pose, piece: [Cell], moved: [Cell]) {
  require is_connected(piece), lays(pose, piece, moved)
  claim is_connected(moved)

  stays_joined(pose, piece.map(cell => [cell]), moved.map(cell => [cell]))
}
