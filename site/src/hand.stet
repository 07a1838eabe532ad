// What's selected, and what's being dragged: a piece, or the pinned line. A drag changes nothing on
// the board until it ends, so one that's interrupted leaves no trace.
import ./game
import ./grid { Cell }
import ./shading { Shading, shading_for }
import ./layout { Piece }
import ./mirror { Slant }
import ./pin { Pin, board_middle, foot_on, heads, nearest_line }
import ./point { Point }
import ./pose { Facing }
import ./warmth { Reply }

// A press that strays less than this many squares is a tap.
const tap_slack = 0.22

// A press takes the pinned line from this many squares away, and one of its heads from this many.
const line_reach = 0.5
pub const head_reach = 0.33

pub type Target = piece(Int) | line

pub data Grip {
  pointer: Int,
  index: Int,
  // As it lay when it was picked up.
  piece: Piece,
  facing: Facing,
  pressed_at: Point,
  piece_at: Point,
  was_selected: Bool,
  is_lifted: Bool = false,
}

data LineGrip {
  pointer: Int,
  slant: Slant,
  pressed_at: Point,
  // The place on the line that was picked up, and where that has been carried to.
  start: Point,
  held_at: Point,
  was_selected: Bool,
  is_lifted: Bool = false,
}

var last_touched: Target? = none
var grip: Grip? = none
var line_grip: LineGrip? = none

// The line goes on turning about this for as long as it runs through it, so that turns can be
// taken back.
var pivot = board_middle

// Whatever has happened since a piece was picked up, the board still has that very piece.
tested claim if @grip is some(grip) { game.layout.pieces.get(grip.index) == grip.piece }

// The hand holds one thing at a time, and a line only while that's pinned.
tested claim if @line_grip is not none { @grip is none and game.pin is not none }

pub live selected: Int? = match @last_touched {
  some(:piece(index)) if index < game.layout.pieces.size => index
  else => none
}

pub live is_line_selected = @last_touched is some(:line) and game.pin is not none

pub live carried: Grip? = if @grip is some(grip) and grip.is_lifted { grip } else { none }

// The pinned line as it's drawn, which follows a drag.
pub live line: Pin? = if @line_grip is some(held) and held.is_lifted {
  nearest_line(held.slant, held.held_at)
} else {
  game.pin
}

// The reply isn't about a piece that's in the air.
pub live reply: Reply? = if @carried is none { game.reply } else { none }

// A nudge no longer lies as it was set out once its piece is lifted, or its line is dragged off.
live singled_out: List<Cell>? = if game.singled_out is some(squares)
    and @line == game.pin
    and @carried?.piece.cells.any(cell => squares.has(cell)) != true {
  squares
} else {
  none
}

pub live shading: Shading? = if game.shows_mirror {
  shading_for(game.layout.laid(), lifted: @carried?.index, pinned: @line, singled_out: @singled_out)
} else {
  none
}

pub fn select(target: Target?) { @last_touched = target }

pub fn is_free_for(pointer: Int) -> Bool {
  holder = @grip?.pointer else @line_grip?.pointer else pointer
  holder == pointer
}

pub fn press(pointer: Int, point: Point) {
  let_go()
  if game.pin is some(line) and takes_line(line, point) {
    press_line(pointer, line, point)
  } else {
    press_piece(pointer, point)
  }
}

// The line runs over the pieces, and mustn't get in the way of moving them.
fn takes_line(line: Pin, point: Point) -> Bool {
  if heads(line).any(head => head.minus(point).length() <= head_reach) { return true }
  is_near = foot_on(line, point).minus(point).length() <= line_reach
  is_near and not game.squares.any(cell => point.is_in(cell))
}

fn press_line(pointer: Int, line: Pin, point: Point) {
  start = foot_on(line, point)
  @line_grip = LineGrip {
    pointer,
    slant: line.slant,
    pressed_at: point,
    start,
    held_at: start,
    was_selected: @is_line_selected,
  }

  @last_touched = :line
}

fn press_piece(pointer: Int, point: Point) {
  before = @selected
  select_piece_near(point)
  index = @selected else return
  piece = game.layout.pieces[index]
  @grip = Grip {
    pointer,
    index,
    piece,
    facing: piece.pose.facing,
    pressed_at: point,
    piece_at: Point.of(piece.pose.at),
    was_selected: before == index,
  }
}

fn select_piece_near(point: Point) {
  @last_touched = game.layout.piece_near(point).map(index => Target.piece(index))
}

pub fn drag(pointer: Int, point: Point) {
  if @line_grip is some(held) and held.pointer == pointer { drag_line(held, point) }
  held = held_by(pointer) else return
  travel = point.minus(held.pressed_at)
  start = Point.of(held.piece.pose.at)
  is_lifted = held.is_lifted or travel.length() > tap_slack
  @grip = Grip { ..held, piece_at: start.plus(travel), is_lifted }
}

fn drag_line(held: LineGrip, point: Point) {
  travel = point.minus(held.pressed_at)
  is_lifted = held.is_lifted or travel.length() > tap_slack
  @line_grip = LineGrip { ..held, held_at: held.start.plus(travel), is_lifted }
}

pub fn release(pointer: Int) {
  if @line_grip is some(held) and held.pointer == pointer { release_line(held) }
  held = held_by(pointer) else return
  @grip = none
  if held.is_lifted {
    game.put_down(held.index, held.facing, held.piece_at)
  } else if held.was_selected {
    turn(1)
  }
}

fn release_line(held: LineGrip) {
  @line_grip = none
  @pivot = if held.is_lifted { held.held_at } else { held.start }
  if held.is_lifted {
    game.set_pin(nearest_line(held.slant, held.held_at))
  } else if held.was_selected {
    turn_line(1)
  }
}

pub fn interrupt(pointer: Int) {
  if is_free_for(pointer) { let_go() }
}

pub fn let_go() {
  @grip = none
  let_go_of_line()
}

pub fn let_go_of_line() { @line_grip = none }

fn held_by(pointer: Int) -> Grip? {
  if @grip is some(grip) and grip.pointer == pointer { grip } else { none }
}

pub fn slide(step: Cell) {
  if @selected is some(index) { game.slide(index, step) }
  if @is_line_selected and game.pin is some(line) { game.set_pin(pin.slid(line, step)) }
}

// A piece turns by quarters, and the line by eighths.
pub fn turn(notches: Int) {
  is_line = @line_grip is not none or (@is_line_selected and @grip is none)
  if is_line { turn_line(notches) } else { reface(facing => facing.turned(notches)) }
}

fn turn_line(eighths: Int) {
  if @line_grip is some(held) {
    @line_grip = LineGrip { ..held, slant: pin.turned(held.slant, eighths), is_lifted: true }
  } else if game.pin is some(line) {
    if nearest_line(line.slant, @pivot) != line { @pivot = foot_on(line, board_middle) }
    game.set_pin(nearest_line(pin.turned(line.slant, eighths), @pivot))
  }
}

pub fn flip() { reface(facing => facing.flipped()) }

pub fn flip_at(point: Point) {
  let_go_of_line()
  select_piece_near(point)
  flip()
}

// A piece that's held turns in the hand, and one that's only selected turns where it lies.
fn reface(change: fn(Facing) -> Facing) {
  if @grip is some(grip) {
    @grip = Grip { ..grip, facing: change(grip.facing), is_lifted: true }
  } else if @selected is some(index) {
    pose = game.layout.pieces[index].pose
    game.put_down(index, change(pose.facing), Point.of(pose.at))
  }
}
