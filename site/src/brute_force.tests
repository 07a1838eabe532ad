// A slow model of the solver, which knows nothing of mirror lines or of the judge. It joins the
// pieces in every possible way, and keeps each shape that a flip leaves looking the same.
import ./grid { Cell, bounds }
import ./pose { Facing, facings }

pub fn expect_answers(pieces: [List<Cell>], shapes: [List<Cell>]) {
  var expected = Set<Form>()
  join_every_way(pieces[0], pieces[1..], edit expected)
  expect shapes.size == expected.size
  expect Set.of(shapes.map(shape => form_of(shape))).same_as(expected)
}

// Which of these shapes can be made by adding the loose pieces to a start that's held still.
pub fn can_reach(start: [Cell], loose: [List<Cell>], shapes: [List<Cell>]) -> List<Bool> {
  var reached = Set<Form>()
  join_every_way(start, loose, edit reached)
  shapes.map(shape => reached.has(form_of(shape)))
}

// Every way for a piece to lie against a shape.
pub fn ways_to_join(shape: [Cell], piece: [Cell]) -> List<List<Cell>> {
  facings.flat_map(facing => {
    faced = piece.map(cell => facing.apply(cell))
    near = shifts_near(shape, faced, false).map(shift => faced.map(cell => cell.plus(shift)))
    near.filter(laid => lies_against(laid, shape))
  })
}

// A shape's squares as they come first in order, which is the same however the shape lies.
type Form = List<(Int, Int)>

fn form_of(shape: [Cell]) -> Form {
  facings.map(facing => squares_in_order(shape, facing)).min() else panic("there are eight")
}

fn squares_in_order(shape: [Cell], facing: Facing) -> Form {
  faced = shape.map(cell => facing.apply(cell))
  corner = bounds(faced).corner
  faced.map(cell => (cell.x - corner.x, cell.y - corner.y)).sorted()
}

fn join_every_way(shape: [Cell], loose: [List<Cell>], edit found: Set<Form>) {
  if loose.is_empty() and survives_a_flip(shape) { found.add(form_of(shape)) }
  for index, piece in loose {
    rest = loose[..index] + loose[index + 1..]
    for facing in facings {
      faced = piece.map(cell => facing.apply(cell))
      for shift in shifts_near(shape, faced, rest.is_empty()) {
        laid = faced.map(cell => cell.plus(shift))
        if lies_against(laid, shape) { join_every_way(shape + laid, rest, edit found) }
      }
    }
  }
}

// The shifts that bring the piece's box up against the shape's, or into it.
fn shifts_near(shape: [Cell], piece: [Cell], must_balance: Bool) -> List<Cell> {
  (box, own) = (bounds(shape), bounds(piece))
  (shape_sums, piece_sums) = (Sums.of(shape), Sums.of(piece))
  start = box.corner.minus(own.corner)
  var shifts = List<Cell>()
  for x in (start.x - own.width)..=(start.x + box.width) {
    for y in (start.y - own.height)..=(start.y + box.height) {
      if not must_balance or balance(shape_sums, piece_sums, x, y) { shifts.push(Cell { x, y }) }
    }
  }

  shifts
}

fn lies_against(piece: [Cell], shape: [Cell]) -> Bool {
  not piece.any(cell => shape.has(cell))
    and piece.any(a => shape.any(b => (a.x - b.x).abs() + (a.y - b.y).abs() == 1))
}

fn survives_a_flip(shape: [Cell]) -> Bool {
  corner = bounds(shape).corner
  facings[4..].any(facing => {
    flipped = shape.map(cell => facing.apply(cell))
    shift = corner.minus(bounds(flipped).corner)
    flipped.all(cell => shape.has(cell.plus(shift)))
  })
}

// The sums over a shape's squares of 1, x, y, xy and x² - y².
type Sums { count: Int, x: Int, y: Int, lean: Int, stretch: Int }

fn Sums.of(cells: [Cell]) -> Sums {
  Sums {
    count: cells.size,
    x: cells.sum(cell => cell.x),
    y: cells.sum(cell => cell.y),
    lean: cells.sum(cell => cell.x * cell.y),
    stretch: cells.sum(cell => cell.x * cell.x - cell.y * cell.y),
  }
}

// Four pieces join in too many ways to flip them all, and this rules most out by arithmetic. A
// shape that's symmetric about an upright or a level line has no covariance of x and y. One that's
// symmetric about a diagonal has the same variance in both. The piece is shifted by (dx, dy).
fn balance(shape: Sums, piece: Sums, dx: Int, dy: Int) -> Bool {
  count = shape.count + piece.count
  x = shape.x + piece.x + piece.count * dx
  y = shape.y + piece.y + piece.count * dy
  lean = shape.lean + piece.lean + piece.x * dy + piece.y * dx + piece.count * dx * dy
  spread = 2 * (piece.x * dx - piece.y * dy) + piece.count * (dx * dx - dy * dy)
  count * lean == x * y or count * (shape.stretch + piece.stretch + spread) == x * x - y * y
}
