// The search that fills the catalog. It takes too long to run as the page opens, so
// scripts/survey.sh saves what it finds.
import random
import ./catalog { drawer_of, drawer_size, names }
import ./puzzle { Puzzle }
import ./search { mismatched_pieces, sift }

// The number of squares in each piece, and the number of answers.
type Recipe { sizes: List<Int>, answers: Int }

fn recipe_for(index: Int) -> Recipe {
  // The puzzles in a drawer come in three pairs, with larger pieces or fewer answers each time.
  pair = index % drawer_size / 2
  match drawer_of(index) {
    :garden => Recipe { sizes: [[5, 5, 5], [6, 5, 4], [6, 5, 5]][pair], answers: 3 }
    :meadow => Recipe { sizes: [6, 5, 4 + pair], answers: 2 }
    :forest => Recipe { sizes: [6, 6, 4 + pair], answers: 1 }
    :jungle => Recipe { sizes: [6, 6, 6, 6], answers: 3 - pair }
  }
}

fn find(index: Int, earlier: [Puzzle]) -> Puzzle {
  recipe = recipe_for(index)
  var rng = random.new(index)
  loop {
    pieces = mismatched_pieces(recipe.sizes, edit rng)

    // For variety, any two puzzles differ by at least two pieces, and have no answer in common.
    if earlier.any(other => other.pieces_shared_with(pieces) > pieces.size - 2) { continue }
    puzzle = sift(pieces, recipe.answers) else continue
    is_repeat = puzzle.answers.any(
      answer => earlier.any(other => other.answer_like(answer.shape) is not none)
    )
    if puzzle.answers.size == recipe.answers and not is_repeat { return puzzle }
  }
}

pub fn survey() -> Text {
  var found = List<Puzzle>()
  for index in 0..names.size { found.push(find(index, found)) }

  found.map(puzzle => puzzle.line()).join("\n")
}
