// Sifts random sets of pieces for those with very few answers.
import random { Rng }
import ./answer { lists_every_answer }
import ./grid { Cell, border, centered, fits_within, longest_piece, origin }
import ./mirror { line_of_symmetry }
import ./pose { is_same_shape }
import ./puzzle { Puzzle }
import ./solver { solve }

// Solves a set of pieces, and keeps it if it has an answer, but no more than `most_answers`.
pub fn sift(pieces: [List<Cell>], most_answers: Int) -> Puzzle? {
  claim if result is some(puzzle) { lists_every_answer(puzzle.pieces, puzzle.answers) }

  Puzzle.of(pieces, try solve(pieces, most_answers))
}

// Random pieces with these numbers of squares. None is symmetric, and no two are alike.
pub fn mismatched_pieces(sizes: [Int], edit rng: Rng) -> List<List<Cell>> {
  var pieces = List<List<Cell>>()
  while pieces.size < sizes.size {
    piece = centered(grown(sizes[pieces.size], edit rng))
    is_lopsided = line_of_symmetry(piece) is none
    is_new = not pieces.any(other => is_same_shape(other, piece))
    if is_lopsided and is_new and fits_within(piece, longest_piece) { pieces.push(piece) }
  }

  pieces
}

fn grown(size: Int, edit rng: Rng) -> List<Cell> {
  var cells: List<Cell> = [origin]
  while cells.size < size {
    cells.push(rng.choice(border(cells)) else panic("every shape has a border"))
  }

  cells
}
