// What's selected, and what's being dragged: a piece, or the pinned line. A drag changes nothing on
// the board until it ends, so one that's interrupted leaves no trace.
import ./game
import ./grid { Cell }
import ./layout { Piece }
import ./mirror { Slant }
import ./pin { Pin, board_middle, foot_on, heads, nearest_line }
import ./point { Point }
import ./pose { Facing }
import ./shading { Shading, shading_for }
import ./warmth { Reply }

// A press that strays less than this many squares is a tap.
const tap_slack = 0.22

// A press takes the pinned line from this many squares away, and one of its heads from this many.
const line_reach = 0.5
pub const head_reach = 0.33

pub type Target = piece(Int) | line

// The piece is as it lay when it was picked up. The facing and the slant turn in the hand.
type Held = piece(index: Int, piece: Piece, facing: Facing) | line(Slant)

data Grip {
  pointer: Int,
  held: Held,
  pressed_at: Point,
  // The piece's own place, or the place on the line that was picked up, and where that is now.
  start: Point,
  at: Point,
  was_selected: Bool,
  is_lifted: Bool = false,
}

// A piece that's in the air.
pub data Carried { index: Int, lifted_from: List<Cell>, facing: Facing, at: Point }

var last_touched: Target? = none
var grip: Grip? = none

// The line goes on turning about this for as long as it runs through it, so that turns can be
// taken back.
var pivot = board_middle

// Whatever has happened since a piece was picked up, the board still has that very piece.
tested claim if @grip?.held is some(:piece(index, piece, _)) {
  game.layout.pieces.get(index) == piece
}

// The hand holds a line only while that's pinned.
tested claim if @grip?.held is some(:line(_)) { game.pin is not none }

pub live selected: Int? = match @last_touched {
  some(:piece(index)) if index < game.layout.pieces.size => index
  else => none
}

pub live is_line_selected = @last_touched is some(:line) and game.pin is not none

pub live carried: Carried? = if @grip is some(grip)
    and grip.is_lifted
    and grip.held is :piece(index, piece, facing) {
  Carried { index, lifted_from: piece.cells, facing, at: grip.at }
} else {
  none
}

// The pinned line as it's drawn, which follows a drag.
pub live line: Pin? = if @grip is some(grip) and grip.is_lifted and grip.held is :line(slant) {
  nearest_line(slant, grip.at)
} else {
  game.pin
}

// The reply isn't about a piece that's in the air.
pub live reply: Reply? = if @carried is none { game.reply } else { none }

// A nudge no longer lies as it was set out once its piece is lifted, or its line is dragged off.
live singled_out: List<Cell>? = if game.singled_out is some(squares)
    and @line == game.pin
    and @carried?.lifted_from.any(cell => squares.has(cell)) != true {
  squares
} else {
  none
}

pub live shading: Shading? = if game.shows_mirror {
  shading_for(game.layout.laid(), lifted: @carried?.index, pinned: @line, singled_out: @singled_out)
} else {
  none
}

pub fn select(target: Target?) { @last_touched = target }

pub fn is_free_for(pointer: Int) -> Bool { @grip is none or @grip?.pointer == pointer }

pub fn press(pointer: Int, point: Point) {
  let_go()
  before = @last_touched
  (held, start) = select_at(point) else return
  was_selected = @last_touched == before
  @grip = Grip { pointer, held, pressed_at: point, start, at: start, was_selected }
}

// Selects what a press takes, and returns that and the place that it's carried by.
fn select_at(point: Point) -> (Held, Point)? {
  if game.pin is some(line) and takes_line(line, point) {
    @last_touched = :line
    return (Held.line(line.slant), foot_on(line, point))
  }

  select_piece_near(point)
  index = try @selected
  piece = game.layout.pieces[index]
  (Held.piece(index, piece, piece.pose.facing), Point.of(piece.pose.at))
}

// The line runs over the pieces, and mustn't get in the way of moving them.
fn takes_line(line: Pin, point: Point) -> Bool {
  if heads(line).any(head => head.minus(point).length() <= head_reach) { return true }
  is_near = foot_on(line, point).minus(point).length() <= line_reach
  is_near and not game.squares.any(cell => point.is_in(cell))
}

fn select_piece_near(point: Point) {
  @last_touched = game.layout.piece_near(point).map(index => Target.piece(index))
}

pub fn drag(pointer: Int, point: Point) {
  before = grip_of(pointer) else return
  travel = point.minus(before.pressed_at)
  is_lifted = before.is_lifted or travel.length() > tap_slack
  @grip = Grip { ..before, at: before.start.plus(travel), is_lifted }
}

// This ends a drag, or else a tap, which turns what was already selected.
pub fn release(pointer: Int) {
  released = grip_of(pointer) else return
  let_go()
  match released.held {
    :piece(index, _, facing) if released.is_lifted => game.put_down(index, facing, released.at)
    :piece(_, _, _) => if released.was_selected { turn(1) }
    :line(slant) if released.is_lifted => {
      @pivot = released.at
      game.set_pin(nearest_line(slant, released.at))
    }
    :line(_) => {
      @pivot = released.start
      if released.was_selected { turn_pinned_line(1) }
    }
  }
}

pub fn interrupt(pointer: Int) {
  if is_free_for(pointer) { let_go() }
}

pub fn let_go() { @grip = none }

pub fn let_go_of_line() {
  if @grip?.held is some(:line(_)) { let_go() }
}

fn grip_of(pointer: Int) -> Grip? {
  if @grip is some(grip) and grip.pointer == pointer { grip } else { none }
}

pub fn slide(step: Cell) {
  if @selected is some(index) { game.slide(index, step) }
  if @is_line_selected and game.pin is some(line) { game.set_pin(pin.slid(line, step)) }
}

// A piece turns by quarters, and the line by eighths.
pub fn turn(notches: Int) {
  match @grip?.held {
    some(:line(slant)) => turn_in_hand(:line(pin.turned(slant, notches)))
    none if @is_line_selected => turn_pinned_line(notches)
    else => reface(facing => facing.turned(notches))
  }
}

fn turn_in_hand(take turned: Held) {
  if @grip is some(grip) { @grip = Grip { ..grip, held: turned, is_lifted: true } }
}

fn turn_pinned_line(eighths: Int) {
  pinned = game.pin else return
  if nearest_line(pinned.slant, @pivot) != pinned { @pivot = foot_on(pinned, board_middle) }
  game.set_pin(nearest_line(pin.turned(pinned.slant, eighths), @pivot))
}

pub fn flip() { reface(facing => facing.flipped()) }

pub fn flip_at(point: Point) {
  let_go_of_line()
  select_piece_near(point)
  flip()
}

// A piece that's held turns in the hand, and one that's only selected turns where it lies.
fn reface(change: fn(Facing) -> Facing) {
  if @grip?.held is some(:piece(index, piece, facing)) {
    turn_in_hand(:piece(index, piece, change(facing)))
  } else if @selected is some(index) {
    pose = game.layout.pieces[index].pose
    game.put_down(index, change(pose.facing), Point.of(pose.at))
  }
}
