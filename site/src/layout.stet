// The pieces as they lie on the board.
import ./grid { Cell, board_size, board_squares }
import ./point { Point }
import ./pose { Facing, Pose, covers_exactly, lays }

// However it's moved, a piece keeps its shape.
pub type Piece {
  pub readonly shape: List<Cell>,
  pub readonly pose: Pose,
  pub readonly cells: List<Cell>,
}
  claim covers_exactly(@pose, @shape, @cells) and lays(@pose, @shape, @cells)

pub fn Piece.new(shape: [Cell], pose: Pose) -> Piece {
  Piece { shape, pose, cells: pose.lay(shape) }
}

pub fn Piece.squares_in_order(self) -> List<Cell> { @cells.sorted_by(cell => (cell.y, cell.x)) }

fn Piece.distance_to(self, point: Point) -> F64 {
  @cells.map(cell => Point.of(cell).minus(point).length()).min() else F64(board_size)
}

spec fn lies_on_board(piece: Piece) -> Bool {
  every cell in piece.cells { 0 <= cell.x < board_size and 0 <= cell.y < board_size }
}

spec fn overlap(a: Piece, b: Piece) -> Bool {
  any cell in a.cells { b.cells.has(cell) }
}

// The piece could take the place of the one at `index`.
spec fn fits_among(pieces: [Piece], index: Int, piece: Piece) -> Bool {
  lies_on_board(piece) and every i in 0..pieces.size { i == index or not overlap(piece, pieces[i]) }
}

spec fn is_ahead(from: Pose, step: Cell, count: Int, to: Pose) -> Bool {
  to.facing == from.facing
    and to.at.x == from.at.x + count * step.x
    and to.at.y == from.at.y + count * step.y
}

// No piece ever leaves the board, or overlaps another.
pub type Layout { pub readonly pieces: List<Piece> }
  claim every piece in @pieces { lies_on_board(piece) }
  claim every i in 0..@pieces.size {
    every j in 0..@pieces.size { i == j or not overlap(@pieces[i], @pieces[j]) }
  }

// Lays each shape in turn, as near as it can get to the pose that's wanted for it.
pub fn Layout.new(shapes: [List<Cell>], wanted: [Pose]) -> Layout {
  require shapes.size == wanted.size
  claim result.pieces.size == shapes.size
  claim every i, piece in result.pieces {
    piece.shape == shapes[i] and piece.pose.facing == wanted[i].facing
  }

  var layout = Layout { pieces: [] }
  for index, shape in shapes {
    pose = wanted[index]
    layout.pieces.push(
      layout.nearest_fit(layout.pieces.size, shape, pose.facing, Point.of(pose.at))
    )
  }

  layout
}

pub fn Layout.laid(self) -> List<List<Cell>> { @pieces.map(piece => piece.cells) }

pub fn Layout.poses(self) -> List<Pose> { @pieces.map(piece => piece.pose) }

// This goes by squares, since a piece can look the same after half a turn.
pub fn Layout.looks_like(self, other: Layout) -> Bool {
  @pieces.map(piece => piece.squares_in_order())
    == other.pieces.map(piece => piece.squares_in_order())
}

// The piece under a point. A finger is blunt, so a near miss counts.
pub fn Layout.piece_near(self, point: Point) -> Int? {
  distances = @pieces.map(piece => piece.distance_to(point))
  nearest = try distances.min()
  if nearest <= 0.9 { distances.find(nearest) } else { none }
}

// Where a piece would come to rest if it were dropped at this point.
pub fn Layout.landing(self, index: Int, facing: Facing, point: Point) -> Piece {
  @nearest_fit(index, @pieces[index].shape, facing, point)
}

pub fn Layout.put_down(edit self, index: Int, facing: Facing, point: Point) {
  claim @pieces.size == old @pieces.size
  claim @pieces[index].shape == old @pieces[index].shape and @pieces[index].pose.facing == facing
  claim every i in 0..@pieces.size { i == index or @pieces[i] == (old @pieces)[i] }

  @pieces[index] = @landing(index, facing, point)
}

// Moves a piece one step, or farther if it has to hop over another. It stops at the board's edge.
pub fn Layout.slide(edit self, index: Int, step: Cell) {
  spec start = (old @pieces)[index]
  claim @pieces.size == old @pieces.size
  claim @pieces[index].shape == start.shape and @pieces[index].pose.facing == start.pose.facing
  claim every i in 0..@pieces.size { i == index or @pieces[i] == (old @pieces)[i] }

  // It only goes the way that it's pushed.
  claim any count in 0..=board_size { is_ahead(start.pose, step, count, @pieces[index].pose) }

  // If there's room ahead, it moves, and goes no farther than the first place that has room.
  claim every count in 1..=board_size {
    every next: Piece {
      if next.shape == start.shape
          and is_ahead(start.pose, step, count, next.pose)
          and fits_among(old @pieces, index, next) {
        any taken in 1..=count { is_ahead(start.pose, step, taken, @pieces[index].pose) }
      }
    }
  }

  var pose = @pieces[index].pose
  for count in 0..board_size {
    invariant is_ahead(start.pose, step, count, pose)
    invariant every passed in 1..=count {
      every next: Piece {
        if next.shape == start.shape and is_ahead(start.pose, step, passed, next.pose) {
          not fits_among(@pieces, index, next)
        }
      }
    }

    pose = pose.moved(step)
    moved = Piece(@pieces[index].shape, pose)
    prove is_ahead(start.pose, step, count + 1, moved.pose)
    if @has_room(index, moved) {
      @pieces[index] = moved
      return
    }
  }
}

fn Layout.nearest_fit(self, index: Int, shape: [Cell], facing: Facing, point: Point) -> Piece {
  claim result.shape == shape and result.pose.facing == facing
  claim fits_among(@pieces, index, result)

  for at in board_squares.sorted_by(spot => Point.of(spot).minus(point).length()) {
    piece = Piece(shape, Pose { facing, at })
    if @has_room(index, piece) { return piece }
  }

  panic("the board always has a free corner")
}

pub fn is_on_board(cell: Cell) -> Bool { 0 <= cell.x < board_size and 0 <= cell.y < board_size }

fn Layout.has_room(self, index: Int, piece: Piece) -> Bool {
  claim result == fits_among(@pieces, index, piece)

  for i, other in @pieces {
    if i != index and piece.cells.any(cell => other.cells.has(cell)) { return false }
  }

  piece.cells.all(is_on_board)
}
