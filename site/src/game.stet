// The puzzle that's open, and everything that the player can do to it.
import ./bookmark
import ./deal { HeadStart }
import ./grid { Cell }
import ./layout { Layout }
import ./nudge
import ./pin { Pin }
import ./point { Point }
import ./pose { Facing }
import ./position { Position }
import ./progress
import ./saves
import ./shading { shading_for }
import ./timeline { Timeline, Way }
import ./verdict { judge, squares_of }
import ./warmth { Reply, Warmth, group_to_ask_about, reply_for }
import ./wild

// An answer that has just been made, as it lies on the board.
pub data Hatchling { shape: List<Cell>, is_new: Bool }

pub var timeline = Timeline(progress.position_of(bookmark.number))
pub var hatchling: Hatchling? = none
var asked_about: Layout? = none
var restarts_seen = progress.cards[bookmark.number].steps.restarts

pub live number = bookmark.number
pub live puzzle = progress.puzzles[@number]
pub live found = progress.found[@number]
pub live card = progress.cards[@number]
live position = @timeline.position()
pub live layout = @position.layout
pub live pin = @position.pin
pub live shows_mirror = @timeline.shows_free_line() or @pin is not none
pub live verdict = judge(@layout.laid())
pub live squares = squares_of(@layout.laid())

// The judge sees the open puzzle's pieces, and all of them.
tested claim @layout.pieces.map(piece => piece.shape) == @puzzle.pieces

// They and the pinned line lie as they were last left in any tab, so a move never saves over work
// that it hasn't seen.
tested claim @position == progress.position_of(@number)

// However an answer came to be on the board, it's among the player's discoveries. A saved puzzle
// may lack it until that has been solved again.
tested claim if @verdict is :twins(_) { @found.has(@squares) or wild.solve_again.running }

pub live latest_nudge = nudge.latest(@puzzle, @found, @card)
pub live singled_out = @latest_nudge?.singled_out(@puzzle, @position)

pub live can_ask = group_to_ask_about(@layout) is not none

pub live reply: Reply? = if @asked_about == @layout {
  reply_for(@layout, @puzzle.answers, @found)
} else {
  none
}

// A saved wild puzzle may have lost the very answer that the pieces are part of.
pub live is_reply_in_doubt = wild.solve_again.running and @reply?.warmth != Warmth.warm

live first_position = Position { layout: deal.scattered(@puzzle), pin: none }

pub live is_as_at_first = @layout.looks_like(@first_position.layout)
  and not @shows_mirror
  and @latest_nudge is none
  and @reply is none
  and @hatchling is none

// Another tab can move the pieces, and a wild puzzle vanishes if the browser's storage is cleared.
pub live is_stale = bookmark.has_lost_its_puzzle or @position != progress.position_of(@number)

pub live was_restarted_elsewhere = @restarts_seen != @card.steps.restarts

// A saved board can outlast its discovery, since they're saved apart and either save can fail.
task count_missed_answer {
  run while @puzzle.answer_like(@squares) is not none and not @found.has(@squares)

  _ = saves.record(@puzzle, @squares)
}

pub fn open(wanted: Int) {
  if wanted == @number { return }
  load(wanted)
  @restarts_seen = @card.steps.restarts
  settle()
}

// Sets out a puzzle as it's saved. The history goes, or Undo would bring back some other board.
pub fn load(wanted: Int) {
  bookmark.move_to(wanted)
  @timeline = Timeline(progress.position_of(wanted), shows_free_line: @timeline.shows_free_line())
  clear_news()
}

pub fn put_down(index: Int, facing: Facing, point: Point) {
  var next = @layout
  next.put_down(index, facing, point)
  move_to(next)
}

pub fn slide(index: Int, step: Cell) {
  var next = @layout
  next.slide(index, step)
  move_to(next)
}

pub fn scatter() { move_to(deal.scattered(@puzzle)) }

pub fn start_over() {
  saves.note_restart(@puzzle)
  tidy_after_restart()
  step_to(@first_position)
}

// When a puzzle is started over, each tab that has it open has to clear these for itself.
pub fn tidy_after_restart() {
  @restarts_seen = @card.steps.restarts
  @timeline.set_free_line(false)
  @asked_about = none
  dismiss_moth()
}

// The forfeit is saved before the help is shown.
pub fn give_nudge() {
  given = nudge.next(@puzzle, @found, @card, @position) else return
  saves.note_nudge(@puzzle, given.start.goal.shape, given.step)
  step_to(given.set_out(@puzzle, @position))
}

pub fn ask() {
  saves.note_question(@puzzle)
  @asked_about = @layout
}

// Puts an answer that has been found back on the board.
pub fn rebuild(shape: [Cell]) {
  answer = @puzzle.answer_like(shape) else return
  lay_out(HeadStart(answer, @puzzle.pieces.size).layout(@puzzle))
}

pub fn retrace(way: Way) {
  if @timeline.go(way) { settle() }
}

pub fn toggle_mirror() {
  @timeline.set_free_line(not @shows_mirror)
  if @pin is not none { set_pin(none) }
}

pub fn toggle_pin() {
  if @pin is none {
    set_pin(shading_for(@layout.laid()).mirror)
  } else {
    @timeline.set_free_line(true)
    set_pin(none)
  }
}

pub fn set_pin(line: Pin?) { step_to(Position { ..@position, pin: line }) }

pub fn dismiss_moth() { @hatchling = none }

fn move_to(take next: Layout) {
  if next == @layout { return }
  lay_out(next)
  if @verdict is :twins(_) {
    is_new = saves.record(@puzzle, @squares)
    if is_new { saves.note_discovery(@puzzle, @squares) }
    @hatchling = Hatchling { shape: @squares, is_new }
  }
}

fn lay_out(take next: Layout) { step_to(Position { ..@position, layout: next }) }

fn step_to(take next: Position) {
  @timeline.step_to(next)
  settle()
}

// This follows every change of position.
fn settle() {
  clear_news()
  saves.retry_failed_saves()
  saves.keep_position(@number, @puzzle, @position)
}

// A reply outlasts a move of the line, but doesn't come back if a piece does.
fn clear_news() {
  dismiss_moth()
  if @asked_about != @layout { @asked_about = none }
}
