// Help with one hidden answer, a step at a time. The first step says how its line slants, and each
// later one sets out one more of its pieces, with the line pinned.
import ./answer { Answer }
import ./deal { HeadStart }
import ./discoveries { Discoveries }
import ./pin { Pin }
import ./position { Position }
import ./puzzle { Puzzle }
import ./stars { Scorecard }

pub type Nudge { pub readonly step: Int, pub readonly start: HeadStart, pub readonly line: Pin }

// There are as many steps as pieces, so the last still leaves one to place.
pub fn Nudge.new(answer: Answer, step: Int) -> Nudge {
  require 1 <= step <= answer.laid.size

  start = HeadStart(answer, step - 1)
  Nudge { step, start, line: start.goal.line() }
}

pub fn Nudge.is_diagonal(self) -> Bool { @line.slant is :rising | :falling }

// Whatever this step set out still lies where it was put.
pub fn Nudge.is_intact(self, position: Position) -> Bool {
  @step == 1 or (position.pin == @line and @start.is_intact(position.layout))
}

// The board once this step has been taken.
pub fn Nudge.set_out(self, puzzle: Puzzle, position: Position) -> Position {
  if @step == 1 { position } else { Position { layout: @start.layout(puzzle), pin: @line } }
}

// The step that has been reached, with an answer that's still hidden.
pub fn latest(puzzle: Puzzle, found: Discoveries, card: Scorecard) -> Nudge? {
  answer = try puzzle.answers.first_where(it => {
    card.nudge_step(it.shape) > 0 and not found.has(it.shape)
  })

  // A saved scorecard can be edited to hold more steps than there are.
  Nudge(answer, min(card.nudge_step(answer.shape), answer.laid.size))
}

// What the next press gives.
pub fn next(puzzle: Puzzle, found: Discoveries, card: Scorecard, position: Position) -> Nudge? {
  if latest(puzzle, found, card) is some(reached) {
    goes_on = reached.step < puzzle.pieces.size and reached.is_intact(position)
    return if goes_on { Nudge(reached.start.goal, reached.step + 1) } else { reached }
  }

  Nudge(try puzzle.answers.first_where(it => not found.has(it.shape)), 1)
}
