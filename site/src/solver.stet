// Finds every answer for a set of pieces.
//
// Trying each way to join four pieces would take tens of millions of tries. So the solver holds the
// first piece still and guesses the mirror line. builder.stet does the rest.
import ./answer { Answer, holding_still_loses_nothing, is_held_still, lists_every_answer }
import ./builder { Builder }
import ./grid { Cell, are_neighbors }
import ./joins { joined_is_uniform }
import ./mirror { Mirror, Slant, is_symmetric_about, twins_need_room }
import ./polyomino { can_be_piece, is_connected, is_polyomino, stays_connected }

part proofs/solver

// Returns none as soon as it's plain that there are more than `limit` answers.
pub fn solve(pieces: [List<Cell>], limit: Int) -> List<Answer>? {
  claim if result is some(answers) { lists_every_answer(pieces, answers) }

  var solver = Solver(pieces)
  while solver.try_next_line() {
    if solver.builder.answers.size > limit { return none }
  }

  solver.builder.answers
}

// A line can miss the first piece by only so much, since the other pieces have to make that piece's
// reflection and also bridge the gap to it.
fn possible_mirrors(first: [Cell], squares_left: Int) -> List<Mirror> {
  claim every mirror: Mirror {
    if is_in_reach(mirror, first, max(squares_left - first.size, 0)) { result.has(mirror) }
  }

  bridge = max(squares_left - first.size, 0)
  Slant.all.flat_map(slant => mirrors_along(slant, first, bridge))
}

fn mirrors_along(slant: Slant, first: [Cell], bridge: Int) -> List<Mirror> {
  claim every mirror: Mirror {
    if mirror.slant == slant and is_in_reach(mirror, first, bridge) { result.has(mirror) }
  }

  reach = if slant is :upright | :level { bridge + 1 } else { (bridge + 1) / 2 }
  measures = first.map(cell => slant.measure(cell))
  (low, high) = ((measures.min() else 0) - reach, (measures.max() else 0) + reach)
  mirrors = List.filled_by(high - low + 1, step => Mirror { slant, offset: low + step })
  prove every mirror: Mirror {
    if mirror.slant == slant and low <= mirror.offset <= high {
      mirrors[mirror.offset - low] == mirror
    }
  }

  mirrors
}

// A solver works on one mirror line at a time, so that a page can draw in between.
pub type Solver { pub readonly builder: Builder, untried: List<Mirror> }
  claim every i in 1..@builder.poses.size { @builder.poses[i] is none }
  // An answer has been found unless its line is still to be tried.
  claim every target: Answer {
    every mirror: Mirror {
      if @builder.misses(target, mirror) { @untried.has(mirror) }
    }
  }

pub fn Solver.new(pieces: [List<Cell>]) -> Solver {
  require pieces.all(piece => can_be_piece(piece))
  claim result.builder.pieces == pieces

  squares_left = pieces[1..].sum(piece => piece.size)
  prove every target: Answer {
    every mirror: Mirror {
      if is_held_still(target, pieces) and is_symmetric_about(mirror, target.shape) {
        is_in_reach(mirror, pieces[0], max(squares_left - pieces[0].size, 0))
      }
    }
  } by {
    line_is_in_reach(pieces, target, mirror)
  }

  Solver { builder: Builder(pieces), untried: possible_mirrors(pieces[0], squares_left).reversed() }
}

// Returns false once every line has been tried.
pub fn Solver.try_next_line(edit self) -> Bool {
  claim @builder.pieces == old @builder.pieces
  claim result or lists_every_answer(@builder.pieces, @builder.answers)

  proof if @untried.is_empty() {
    holding_still_loses_nothing(@builder.pieces, @builder.answers)
  }

  mirror = @untried.pop() else return false
  @builder.complete(mirror)
  true
}
