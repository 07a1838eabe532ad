// Which piece is selected, and the one that's being dragged. A drag changes nothing on the board
// until it ends, so one that's interrupted leaves no trace.
import ./game
import ./hint { Hint, hint_for }
import ./layout { Piece }
import ./point { Point }
import ./pose { Facing }

// A press that strays less than this many squares is a tap.
const tap_slack = 0.22

pub data Grip {
  pointer: Int,
  index: Int,
  // As it lay when it was picked up.
  piece: Piece,
  facing: Facing,
  pressed_at: Point,
  piece_at: Point,
  was_selected: Bool,
  is_lifted: Bool = false,
}

var last_touched: Int? = none
var grip: Grip? = none

// Whatever has happened since a piece was picked up, the board still has that very piece.
tested claim if @grip is some(grip) { game.layout.pieces.get(grip.index) == grip.piece }

pub live selected: Int? = if @last_touched is some(index) and index < game.layout.pieces.size {
  index
} else {
  none
}

pub live carried: Grip? = if @grip is some(grip) and grip.is_lifted { grip } else { none }

pub live hint: Hint? = if game.shows_mirror {
  hint_for(game.layout.laid(), lifted: @carried?.index, pinned: game.pin)
} else {
  none
}

pub fn select(index: Int?) { @last_touched = index }

pub fn is_free_for(pointer: Int) -> Bool { @grip is none or held_by(pointer) is not none }

pub fn press(pointer: Int, point: Point) {
  before = @selected
  @grip = none
  @last_touched = game.layout.piece_near(point)
  index = @selected else return
  piece = game.layout.pieces[index]
  @grip = Grip {
    pointer,
    index,
    piece,
    facing: piece.pose.facing,
    pressed_at: point,
    piece_at: Point.of(piece.pose.at),
    was_selected: before == index,
  }
}

pub fn drag(pointer: Int, point: Point) {
  held = held_by(pointer) else return
  travel = point.minus(held.pressed_at)
  start = Point.of(held.piece.pose.at)
  is_lifted = held.is_lifted or travel.length() > tap_slack
  @grip = Grip { ..held, piece_at: start.plus(travel), is_lifted }
}

pub fn release(pointer: Int) {
  held = held_by(pointer) else return
  @grip = none
  if held.is_lifted {
    game.put_down(held.index, held.facing, held.piece_at)
  } else if held.was_selected {
    turn(1)
  }
}

pub fn interrupt(pointer: Int) {
  if held_by(pointer) is not none { let_go() }
}

pub fn let_go() { @grip = none }

fn held_by(pointer: Int) -> Grip? {
  if @grip is some(grip) and grip.pointer == pointer { grip } else { none }
}

pub fn turn(quarters: Int) { reface(facing => facing.turned(quarters)) }

pub fn flip() { reface(facing => facing.flipped()) }

pub fn flip_at(point: Point) {
  @last_touched = game.layout.piece_near(point)
  flip()
}

// A piece that's held turns in the hand, and one that's only selected turns where it lies.
fn reface(change: fn(Facing) -> Facing) {
  if @grip is some(grip) {
    @grip = Grip { ..grip, facing: change(grip.facing), is_lifted: true }
  } else if @selected is some(index) {
    pose = game.layout.pieces[index].pose
    game.put_down(index, change(pose.facing), Point.of(pose.at))
  }
}
