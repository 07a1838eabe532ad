// Help with one hidden answer, a step at a time. The first step says how its line slants, and each
// later one sets out one more of its pieces, with the line pinned.
import ./answer { Answer }
import ./deal { HeadStart }
import ./discoveries { Discoveries }
import ./grid { Cell }
import ./joins { largest_group }
import ./mirror { is_symmetric_about }
import ./pin { Pin }
import ./position { Position }
import ./puzzle { Puzzle }
import ./shading { shading_for }
import ./stars { Scorecard }
import ./verdict { squares_of }

// The line is the mirror of the whole answer, as that lies under the pieces that are set out.
pub type Nudge { pub readonly step: Int, pub readonly start: HeadStart, pub readonly line: Pin }
  claim is_symmetric_about(@line, @start.goal.shape)
  claim @start.shown.size == @step - 1
  // There's always a piece left to place.
  claim @start.shown.size < @start.goal.laid.size

pub fn Nudge.new(answer: Answer, step: Int) -> Nudge {
  require 1 <= step <= answer.laid.size
  claim result.step == step and result.start.leads_to(answer)

  start = HeadStart(answer, step - 1)
  Nudge { step, start, line: start.goal.line() }
}

pub fn Nudge.is_diagonal(self) -> Bool { @line.slant is :rising | :falling }

// Whatever this step set out still lies where it was put.
pub fn Nudge.is_intact(self, position: Position) -> Bool {
  @step == 1 or (position.pin == @line and @start.is_intact(position.layout))
}

// The board once this step has been taken.
pub fn Nudge.set_out(self, puzzle: Puzzle, position: Position) -> Position {
  require @start.goal.is_made_of(puzzle.pieces)
  claim if @step == 1 { result == position } else { result.pin == @line }
  claim every index in @start.shown { result.layout.pieces[index].cells == @start.goal.laid[index] }

  if @step == 1 { position } else { Position { layout: @start.layout(puzzle), pin: @line } }
}

// The squares that this step set out, while theirs are the only twins to mark. Those of a waiting
// piece would look like part of the nudge.
pub fn Nudge.singled_out(self, puzzle: Puzzle, position: Position) -> List<Cell>? {
  require @start.goal.is_made_of(puzzle.pieces)
  claim if result is some(squares) {
    every cell in squares { @start.goal.shape.has(cell) }
  }

  if @step == 1 or not @is_intact(position) { return none }

  // Once pieces are joined, the mirror ignores the rest. But a huge piece may have had no room to
  // wait apart, and that's no join of the player's.
  are_any_joined = largest_group(position.layout.laid()).size > 1
  if are_any_joined and position.layout != @start.layout(puzzle) { return none }
  squares_of(@start.shown.map(index => @start.goal.laid[index]))
}

// Every square that's marked as a step is set out belongs to its answer.
pub proof fn marks_belong_to_the_answer(nudge: Nudge, puzzle: Puzzle, before: Position) {
  require nudge.step > 1, nudge.start.goal.is_made_of(puzzle.pieces)
  claim if nudge.set_out(puzzle, before) returns after
      and nudge.singled_out(puzzle, after) returns squares
      and shading_for(
        after.layout.laid(),
        pinned: after.pin,
        singled_out: squares,
      ) returns shading {
    every spot in shading.wanted { nudge.start.goal.shape.has(spot) }
  }
}

spec fn Nudge.is_about_a_hidden_answer(self, puzzle: Puzzle, found: Discoveries) -> Bool {
  any answer in puzzle.answers { not found.has(answer.shape) and @start.leads_to(answer) }
}

// This is how starting over leaves a scorecard.
spec fn has_no_steps(puzzle: Puzzle, card: Scorecard) -> Bool {
  every answer in puzzle.answers { card.nudge_step(answer.shape) == 0 }
}

// The step that has been reached, with an answer that's still hidden.
pub fn latest(puzzle: Puzzle, found: Discoveries, card: Scorecard) -> Nudge? {
  claim if result is some(nudge) { nudge.is_about_a_hidden_answer(puzzle, found) }
  claim if has_no_steps(puzzle, card) { result is none }

  answer = try subject(puzzle, found, card)
  step = steps_taken(answer, card)
  if step == 0 { none } else { Nudge(answer, step) }
}

// What the next press gives.
pub fn next(puzzle: Puzzle, found: Discoveries, card: Scorecard, position: Position) -> Nudge? {
  claim (result is none) == every answer in puzzle.answers { found.has(answer.shape) }
  claim if result is some(nudge) { nudge.is_about_a_hidden_answer(puzzle, found) }
  claim if result is some(nudge) and has_no_steps(puzzle, card) { nudge.step == 1 }

  answer = try subject(puzzle, found, card)
  step = steps_taken(answer, card)
  goes_on = step == 0 or (step < answer.laid.size and Nudge(answer, step).is_intact(position))
  Nudge(answer, if goes_on { step + 1 } else { step })
}

// A wild puzzle's answers can change places when it's mended, so one whose star has already been
// forfeited comes first.
fn subject(puzzle: Puzzle, found: Discoveries, card: Scorecard) -> Answer? {
  hidden = puzzle.answers.filter(answer => not found.has(answer.shape))
  hidden.first_where(answer => card.was_nudged(answer.shape)) else try hidden.first()
}

// A saved scorecard can be edited to hold more steps than there are.
fn steps_taken(answer: Answer, card: Scorecard) -> Int {
  min(card.nudge_step(answer.shape), answer.laid.size)
}
