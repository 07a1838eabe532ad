// Sifts random sets of pieces for those with very few answers.
import random { Rng }
import ./grid { Cell, board_size, border, bounds, centered, origin }
import ./mirror { line_of_symmetry }
import ./pose { is_same_shape }
import ./puzzle { Puzzle }
import ./solver { solve }

const longest_piece = 5

// What to search for: the number of squares in each piece, and the number of answers.
pub data Recipe { sizes: List<Int>, fewest_answers: Int, most_answers: Int }

// Solves one random set, and returns it if it fits the recipe.
pub fn try_a_set(recipe: Recipe, edit rng: Rng) -> Puzzle? {
  pieces = mismatched_pieces(recipe.sizes, edit rng)
  answers = try solve(pieces, recipe.most_answers)
  if answers.size < recipe.fewest_answers { return none }
  if not answers.all(answer => fits(answer.shape, board_size)) { return none }
  Puzzle.of(pieces, answers)
}

fn mismatched_pieces(sizes: [Int], edit rng: Rng) -> List<List<Cell>> {
  var pieces = List<List<Cell>>()
  while pieces.size < sizes.size {
    piece = centered(grown(sizes[pieces.size], edit rng))
    is_lopsided = line_of_symmetry(piece) is none
    is_new = not pieces.any(other => is_same_shape(other, piece))
    if is_lopsided and is_new and fits(piece, longest_piece) { pieces.push(piece) }
  }

  pieces
}

fn grown(size: Int, edit rng: Rng) -> List<Cell> {
  var cells: List<Cell> = [origin]
  while cells.size < size {
    cells.push(rng.choice(border(cells)) else panic("every shape has a border"))
  }

  cells
}

fn fits(shape: [Cell], side: Int) -> Bool {
  box = bounds(shape)
  box.width <= side and box.height <= side
}
