// Finds every answer for a set of pieces.
//
// Trying each way to join four pieces would take tens of millions of tries. So the solver holds the
// first piece still and guesses the mirror line. Any square that lacks a twin then marks a spot
// that one of the other pieces has to cover, which leaves few choices.
import ./answer { Answer }
import ./grid { Cell, border, origin }
import ./mirror { Mirror, Slant }
import ./patch { Patch }
import ./pose { Pose, facings, is_same_shape, unmoved }

// Returns none as soon as it's plain that there are more than `limit` answers.
pub fn solve(pieces: [List<Cell>], limit: Int) -> List<Answer>? {
  var solver = Solver(pieces)
  while solver.try_next_line() {
    if solver.answers.size > limit { return none }
  }

  solver.answers
}

// A line can miss the first piece by only so much, since the other pieces have to make that piece's
// reflection and also bridge the gap to it.
fn possible_mirrors(first: [Cell], squares_left: Int) -> List<Mirror> {
  bridge = max(squares_left - first.size, 0)
  var mirrors = List<Mirror>()
  for slant in Slant.all {
    reach = if slant is :upright | :level { bridge + 1 } else { (bridge + 1) / 2 }
    measures = first.map(cell => slant.measure(cell))
    (low, high) = (measures.min() else 0, measures.max() else 0)
    for offset in (low - reach)..=(high + reach) { mirrors.push(Mirror { slant, offset }) }
  }

  mirrors
}

// A solver works on one mirror line at a time, so that a page can draw in between.
pub type Solver {
  // For each piece, its squares in each of `facings`. The first of those leaves it as it is.
  faced: Frozen<List<List<List<Cell>>>>,
  untried: List<Mirror>,
  // These are none for the pieces that aren't yet placed.
  poses: List<Pose?>,
  placed: Patch,
  squares_left: Int,
  pub readonly answers: List<Answer> = [],
}

pub fn Solver.new(pieces: [List<Cell>]) -> Solver {
  first = pieces[0]
  area = pieces.sum(piece => piece.size)
  squares_left = area - first.size

  // The line passes within `area` of the first piece. The pieces, laid end to end, get no more than
  // `area` farther from that point, and a reflection gets no farther at all.
  var placed = Patch(first[0], 3 * area)
  placed.add(first, origin)
  var poses: List<Pose?> = List.filled_by(pieces.size, _ => none)
  poses[0] = unmoved

  faced = pieces.map(piece => facings.map(facing => Pose { facing, at: origin }.lay(piece)))
  untried = possible_mirrors(first, squares_left).reversed()
  Solver { faced: Frozen.of(faced), untried, poses, placed, squares_left }
}

// Returns false once every line has been tried.
pub fn Solver.try_next_line(edit self) -> Bool {
  mirror = @untried.pop() else return false
  @complete(mirror)
  true
}

fn Solver.complete(edit self, mirror: Mirror) {
  (gaps, first_gap) = @placed.missing_twins(mirror, @squares_left)
  if gaps > @squares_left { return }
  if @squares_left == 0 {
    @record()
  } else if first_gap is some(gap) {
    @cover(gap, mirror)
  } else {
    // What's placed is symmetric already, so all that's known is that another piece touches it.
    for spot in border(@placed.cells) { @cover(spot, mirror) }
  }
}

// Tries every way for a piece that's left to cover this spot.
fn Solver.cover(edit self, spot: Cell, mirror: Mirror) {
  faced = copy @faced
  for index, piece in faced {
    if @poses[index] is not none { continue }
    for way, cells in piece {
      for cell in cells {
        at = spot.minus(cell)
        if not @placed.has_room(cells, at) { continue }
        @try_piece(index, cells, Pose { facing: facings[way], at }, mirror)
      }
    }
  }
}

fn Solver.try_piece(edit self, index: Int, cells: [Cell], pose: Pose, mirror: Mirror) {
  @placed.add(cells, pose.at)
  @poses[index] = pose
  @squares_left -= cells.size
  @complete(mirror)
  @squares_left += cells.size
  @poses[index] = none
  @placed.remove_last(cells.size)
}

fn Solver.record(edit self) {
  pieces = @faced.map(piece => piece[0])
  answer = Answer.of(pieces, @poses.filter_map(pose => pose)) else return
  if not @answers.any(known => is_same_shape(known.shape, answer.shape)) { @answers.push(answer) }
}
