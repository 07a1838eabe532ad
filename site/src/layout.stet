// The pieces as they lie on the board.
import ./grid { Cell, board_size }
import ./point { Point }
import ./pose { Facing, Pose, covers_exactly }

// However it's moved, a piece keeps its shape.
pub type Piece {
  pub readonly shape: List<Cell>,
  pub readonly pose: Pose,
  pub readonly cells: List<Cell>,
}
  claim covers_exactly(@pose, @shape, @cells)

pub fn Piece.new(shape: [Cell], pose: Pose) -> Piece {
  Piece { shape, pose, cells: pose.lay(shape) }
}

fn Piece.distance_to(self, point: Point) -> F64 {
  @cells.map(cell => Point.of(cell).minus(point).length()).min() else F64(board_size)
}

spec fn lies_on_board(piece: Piece) -> Bool {
  every cell in piece.cells { 0 <= cell.x < board_size and 0 <= cell.y < board_size }
}

spec fn overlap(a: Piece, b: Piece) -> Bool {
  any cell in a.cells { b.cells.has(cell) }
}

// No piece ever leaves the board, or overlaps another.
pub type Layout { pub readonly pieces: List<Piece> }
  claim every piece in @pieces { lies_on_board(piece) }
  claim every i in 0..@pieces.size {
    every j in 0..@pieces.size { i == j or not overlap(@pieces[i], @pieces[j]) }
  }

// Lays each shape in turn, as near as it can get to the pose that's wanted for it.
pub fn Layout.new(shapes: [List<Cell>], wanted: [Pose]) -> Layout {
  require shapes.size == wanted.size

  var layout = Layout { pieces: [] }
  for index, shape in shapes {
    pose = wanted[index]
    layout.pieces.push(
      layout.nearest_fit(layout.pieces.size, shape, pose.facing, Point.of(pose.at))
    )
  }

  layout
}

pub fn Layout.laid(self) -> List<List<Cell>> { @pieces.map(piece => piece.cells) }

pub fn Layout.poses(self) -> List<Pose> { @pieces.map(piece => piece.pose) }

// The piece under a point. A finger is blunt, so a near miss counts.
pub fn Layout.piece_near(self, point: Point) -> Int? {
  distances = @pieces.map(piece => piece.distance_to(point))
  nearest = try distances.min()
  if nearest <= 0.9 { distances.find(nearest) } else { none }
}

// Where a piece would come to rest if it were dropped at this point.
pub fn Layout.landing(self, index: Int, facing: Facing, point: Point) -> Piece {
  @nearest_fit(index, @pieces[index].shape, facing, point)
}

pub fn Layout.put_down(edit self, index: Int, facing: Facing, point: Point) {
  claim @pieces.size == old @pieces.size
  claim @pieces[index].shape == old @pieces[index].shape and @pieces[index].pose.facing == facing
  claim every i in 0..@pieces.size { i == index or @pieces[i] == (old @pieces)[i] }

  @pieces[index] = @landing(index, facing, point)
}

// Moves a piece one step, or farther if it has to hop over another. It stops at the board's edge.
pub fn Layout.slide(edit self, index: Int, step: Cell) {
  var pose = @pieces[index].pose
  for _ in 0..board_size {
    pose = pose.moved(step)
    moved = Piece(@pieces[index].shape, pose)
    if @has_room(index, moved) {
      @pieces[index] = moved
      return
    }
  }
}

fn Layout.nearest_fit(self, index: Int, shape: [Cell], facing: Facing, point: Point) -> Piece {
  claim result.shape == shape and result.pose.facing == facing
  claim lies_on_board(result)
  claim every i in 0..@pieces.size { i == index or not overlap(result, @pieces[i]) }

  spots =
    List.filled_by(board_size * board_size, i => Cell { x: i % board_size, y: i / board_size })
  for at in spots.sorted_by(spot => Point.of(spot).minus(point).length()) {
    piece = Piece(shape, Pose { facing, at })
    if @has_room(index, piece) { return piece }
  }

  panic("the board always has a free corner")
}

pub fn is_on_board(cell: Cell) -> Bool { 0 <= cell.x < board_size and 0 <= cell.y < board_size }

// Whether this could take the place of the piece at `index`.
fn Layout.has_room(self, index: Int, piece: Piece) -> Bool {
  claim result
    == (lies_on_board(piece)
      and every i in 0..@pieces.size { i == index or not overlap(piece, @pieces[i]) })

  for i, other in @pieces {
    if i != index and piece.cells.any(cell => other.cells.has(cell)) { return false }
  }

  piece.cells.all(is_on_board)
}
