// Runs the search in the browser, for those who want more than the catalog has.
import random
import ./answer { lists_every_answer }
import ./game
import ./grid { Cell }
import ./progress
import ./puzzle { Puzzle, most_answers }
import ./saves
import ./search { mismatched_pieces }
import ./solver { Solver }

// The search stops if this view goes away.
pub view WildSearch(on.found: Int) {
  var sizes: List<Int> = []
  var tried = 0
  live is_searching = not @sizes.is_empty()

  fn find_puzzle() -> Int {
    var rng = random.new(Random.below(1_000_000_000))
    loop {
      @tried += 1
      pieces = mismatched_pieces(@sizes, edit rng)
      puzzle = await sift_with_pauses(pieces) else continue
      if progress.puzzles.any(known => known.has_all(puzzle.pieces)) { continue }
      saves.add_wild(puzzle)
      return progress.puzzles.size - 1
    }
  }

  task keep_searching {
    run while @is_searching

    number = await find_puzzle()
    await on.found(number)
  }

  <div class="row">
    <button disabled={@is_searching} on.click={@sizes = [6, 6, 5]}>
      "Search for three pieces"
    </button>
    <button disabled={@is_searching} on.click={@sizes = [6, 6, 6, 6]}>
      "Search for four pieces"
    </button>
    <span class="muted" role="status">
      if @is_searching { "Solving set {@tried}…" }
    </span>
  </div>
}

// The search misses nothing, but a saved line can be edited. Solving every line as it's read would
// hold up the page, so each is solved again while it's being played.
pub task solve_again {
  run while progress.is_wild(game.number)
  restart on game.puzzle

  saved = game.puzzle
  match await sift_with_pauses(saved.pieces) {
    some(whole) => if whole.answers.size > saved.answers.size { saves.mend_wild(whole) }
    none => saves.withdraw_wild(saved)
  }
}

// Four pieces take a second or so, and the pauses let the page draw and take clicks meanwhile.
fn sift_with_pauses(take pieces: List<List<Cell>>) -> Puzzle? {
  claim if result is some(puzzle) { lists_every_answer(puzzle.pieces, puzzle.answers) }

  var solver = Solver(pieces)
  while solver.builder.answers.size <= most_answers and solver.try_next_line() { await sleep(1ms) }

  Puzzle.of(pieces, solver.builder.answers)
}
