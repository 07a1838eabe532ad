// Finds every answer for a set of pieces.
//
// Trying each way to join four pieces would take tens of millions of tries. So the solver holds the
// first piece still and guesses the mirror line. Any square that lacks a twin then marks a spot
// that one of the other pieces has to cover, which leaves few choices.
import ./answer { Answer }
import ./builder { Builder }
import ./grid { Cell }
import ./mirror { Mirror, Slant }
import ./polyomino { can_be_piece }

// Returns none as soon as it's plain that there are more than `limit` answers.
pub fn solve(pieces: [List<Cell>], limit: Int) -> List<Answer>? {
  var solver = Solver(pieces)
  while solver.try_next_line() {
    if solver.builder.answers.size > limit { return none }
  }

  solver.builder.answers
}

// A line can miss the first piece by only so much, since the other pieces have to make that piece's
// reflection and also bridge the gap to it.
fn possible_mirrors(first: [Cell], squares_left: Int) -> List<Mirror> {
  bridge = max(squares_left - first.size, 0)
  var mirrors = List<Mirror>()
  for slant in Slant.all {
    reach = if slant is :upright | :level { bridge + 1 } else { (bridge + 1) / 2 }
    measures = first.map(cell => slant.measure(cell))
    (low, high) = (measures.min() else 0, measures.max() else 0)
    for offset in (low - reach)..=(high + reach) { mirrors.push(Mirror { slant, offset }) }
  }

  mirrors
}

// A solver works on one mirror line at a time, so that a page can draw in between.
pub type Solver { pub readonly builder: Builder, untried: List<Mirror> }

pub fn Solver.new(pieces: [List<Cell>]) -> Solver {
  require pieces.all(piece => can_be_piece(piece))

  squares_left = pieces[1..].sum(piece => piece.size)
  Solver { builder: Builder(pieces), untried: possible_mirrors(pieces[0], squares_left).reversed() }
}

// Returns false once every line has been tried.
pub fn Solver.try_next_line(edit self) -> Bool {
  mirror = @untried.pop() else return false
  @builder.complete(mirror)
  true
}
