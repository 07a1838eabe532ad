// The layouts that the page makes for the player.
import ./answer { Answer, are_posed }
import ./grid { Cell, board_size, board_squares, border, bounds, fits_within }
import ./joins { group_of, holds_together }
import ./layout { Layout, is_on_board }
import ./pose { Pose, are_congruent, unmoved }
import ./puzzle { Puzzle }
import ./verdict { squares_of }

const three_spots = [Cell { x: 3, y: 4 }, Cell { x: 10, y: 4 }, Cell { x: 7, y: 10 }]

const four_spots = [
  Cell { x: 3, y: 3 },
  Cell { x: 10, y: 3 },
  Cell { x: 3, y: 10 },
  Cell { x: 10, y: 10 },
]

pub fn scattered(puzzle: Puzzle) -> Layout {
  spots = if puzzle.pieces.size == 3 { three_spots[..] } else { four_spots[..] }
  Layout(puzzle.pieces, spots.map(spot => unmoved.moved(spot)))
}

// An answer in the middle of the board, and which of its pieces are to be set out there.
pub type HeadStart { pub readonly goal: Answer, pub readonly shown: List<Int> }
  claim @shown.all_distinct(index => index) and holds_together(@shown, @goal.laid)
  claim every cell in @goal.shape { is_on_board(cell) }

// The goal is this answer, made of the same pieces.
pub spec fn HeadStart.leads_to(self, answer: Answer) -> Bool {
  are_congruent(answer.shape, @goal.shape)
    and @goal.laid.size == answer.laid.size
    and every pieces: List<List<Cell>> {
      if are_posed(pieces, answer.poses, answer.laid) { are_posed(pieces, @goal.poses, @goal.laid) }
    }
}

// The pieces are chosen so that they're joined to each other.
pub fn HeadStart.new(answer: Answer, count: Int) -> HeadStart {
  require fits_within(answer.shape, board_size)
  claim result.leads_to(answer) and result.shown.size == count

  box = bounds(answer.shape)
  corner = Cell { x: (board_size - box.width) / 2, y: (board_size - box.height) / 2 }
  goal = answer.moved(corner.minus(box.corner))
  HeadStart { goal, shown: group_of(0, goal.laid)[..count] }
}

// This goes by squares, since a piece can look the same after half a turn.
pub fn HeadStart.is_intact(self, layout: Layout) -> Bool {
  @shown.all(index => @goal.laid[index].all(cell => layout.pieces[index].cells.has(cell)))
}

// The other pieces wait in the corners.
pub fn HeadStart.layout(self, puzzle: Puzzle) -> Layout {
  require @goal.is_made_of(puzzle.pieces)
  claim result.pieces.size == puzzle.pieces.size
  claim every index in @shown { result.pieces[index].cells == @goal.laid[index] }

  var taken = squares_of(@shown.map(index => @goal.laid[index]))
  var poses = List<Pose>()
  for index, piece in puzzle.pieces {
    invariant poses.size == index
    invariant every i in 0..index { not @shown.has(i) or poses[i] == @goal.poses[i] }

    corner = Cell { x: index % 2 * board_size, y: index / 2 * board_size }
    pose = if @shown.has(index) { @goal.poses[index] } else { set_aside(piece, corner, taken) }
    taken.extend(pose.lay(piece))
    poses.push(pose)
  }

  layout = Layout(puzzle.pieces, poses)
  if layout.poses() != poses { panic("the board always has a free corner") }
  layout
}

// A piece that touched another would look like part of the nudge, so that comes before being near
// its corner.
fn set_aside(piece: [Cell], corner: Cell, taken: [Cell]) -> Pose {
  beside = border(taken)
  on_board =
    board_squares.map(at => unmoved.moved(at)).filter(pose => pose.lay(piece).all(is_on_board))
  best = on_board.min_by(pose => {
    cells = pose.lay(piece)
    overlaps = cells.any(cell => taken.has(cell))
    touches = cells.any(cell => beside.has(cell))
    (overlaps, touches, pose.at.squared_distance(corner))
  })

  best else panic("every piece fits on the board")
}
