// The help that the player has had with one puzzle, and the stars that were earned without any.
import json { Json }
import ./grid { Cell }
import ./layout { is_on_board }
import ./pose { are_congruent, is_same_shape }

// An answer, as it lay on the board.
pub type Shape = List<Cell> where it.all(is_on_board)

pub type Scorecard {
  starred: List<Shape> = [],
  // An answer is here once for each step of its nudge.
  nudged: List<Shape> = [],
  // Whether Am I warm? has been asked.
  was_asked: Bool = false,
}

pub Scorecard is Json

pub fn Scorecard.new() -> Scorecard { Scorecard {} }

pub fn Scorecard.has_star(self, shape: [Cell]) -> Bool {
  @starred.any(known => is_same_shape(known, shape))
}

pub fn Scorecard.nudge_step(self, shape: [Cell]) -> Int {
  @nudged.count(known => is_same_shape(known, shape))
}

pub fn Scorecard.note_nudge(edit self, shape: Shape, step: Int) {
  if @nudge_step(shape) < step { @nudged.push(shape) }
}

pub fn Scorecard.note_question(edit self) { @was_asked = true }

// This is for an answer that has just been made for the first time.
pub fn Scorecard.note_discovery(edit self, shape: Shape) {
  if not @was_asked and @nudge_step(shape) == 0 { @starred.push(shape) }
}
