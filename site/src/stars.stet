// The help that the player has had with one puzzle, and the stars that were earned without any.
import json { Json }
import ./answer { alike_through }
import ./grid { Cell }
import ./layout { is_on_board }
import ./pose { are_congruent, is_same_shape }

// An answer, as it lay on the board.
pub type Shape = List<Cell> where it.all(is_on_board)

pub type Scorecard {
  starred: List<Shape> = [],
  // An answer is here once for each step that its nudge has ever reached.
  nudged: List<Shape> = [],
  // Whether Am I warm? has been asked.
  was_asked: Bool = false,
  // How often the puzzle has been started over, and the steps that were taken since the last time.
  pub readonly restarts: Size = 0,
  nudged_since_restart: List<Shape> = [],
}
  // No star is ever taken away, and no help is ever forgotten.
  claim every method {
    (old @starred).is_prefix_of(@starred)
      and (old @nudged).is_prefix_of(@nudged)
      and if old @was_asked { @was_asked }
  }

pub Scorecard is Json

spec fn Scorecard.has_helped_with(self, shape: [Cell]) -> Bool {
  @was_asked or any known in @nudged { are_congruent(known, shape) }
}

spec fn Scorecard.is_starred(self, shape: [Cell]) -> Bool {
  any known in @starred { are_congruent(known, shape) }
}

pub fn Scorecard.new() -> Scorecard { Scorecard {} }

pub fn Scorecard.has_star(self, shape: [Cell]) -> Bool {
  claim result == @is_starred(shape)

  @starred.any(known => is_same_shape(known, shape))
}

fn count_like(shape: [Cell], shapes: [Shape]) -> Int {
  shapes.count(known => is_same_shape(known, shape))
}

pub fn Scorecard.was_nudged(self, shape: [Cell]) -> Bool { count_like(shape, @nudged) > 0 }

pub fn Scorecard.nudge_step(self, shape: [Cell]) -> Int {
  if @restarts == 0 { count_like(shape, @nudged) } else { count_like(shape, @nudged_since_restart) }
}

pub fn Scorecard.note_nudge(edit self, shape: Shape, step: Int) {
  require step > 0
  claim @has_helped_with(shape)
  claim @starred == old @starred and @was_asked == old @was_asked
  claim @nudged == old @nudged or @nudged == old @nudged + [shape]

  if count_like(shape, @nudged) < step { @nudged.push(shape) }
  if @restarts > 0 and @nudge_step(shape) < step { @nudged_since_restart.push(shape) }
}

// The nudges begin again, but the stars that they've cost stay forfeited.
pub fn Scorecard.start_over(edit self) {
  claim every shape: List<Cell> { @nudge_step(shape) == 0 }
  claim @starred == old @starred and @nudged == old @nudged and @was_asked == old @was_asked

  @restarts += 1
  @nudged_since_restart.clear()
}

pub fn Scorecard.note_question(edit self) {
  claim @was_asked and @starred == old @starred

  @was_asked = true
}

// This is for an answer that has just been made for the first time.
pub fn Scorecard.note_discovery(edit self, shape: Shape) {
  claim @starred
    == if (old self).has_helped_with(shape) { old @starred } else { old @starred + [shape] }
  claim @nudged == old @nudged and @was_asked == old @was_asked

  // However it's turned, a moth that the player had help with never comes to show a star.
  claim every moth: Shape {
    if @has_helped_with(moth) and not (old self).is_starred(moth) { not @is_starred(moth) }
  }

  prove every moth: Shape {
    every known in @nudged {
      if are_congruent(known, moth) and are_congruent(shape, moth) { are_congruent(known, shape) }
    }
  } by {
    alike_through(known, moth, shape)
  }

  if not @was_asked and not @was_nudged(shape) { @starred.push(shape) }
}

// One card for all that two tabs have noted, when neither could see the other's.
pub fn Scorecard.merged(self, other: Scorecard) -> Scorecard {
  restarts = max(@restarts, other.restarts)
  Scorecard {
    starred: joined(@starred, other.starred),
    nudged: joined(@nudged, other.nudged),
    was_asked: @was_asked or other.was_asked,
    restarts,
    nudged_since_restart: joined(@steps_since(restarts), other.steps_since(restarts)),
  }
}

fn Scorecard.steps_since(self, restarts: Size) -> List<Shape> {
  if @restarts == restarts { @nudged_since_restart } else { [] }
}

// Each item is there as often as in the list that has more of it.
fn joined<T: Equal + Copy>(first: [T], second: [T]) -> List<T> {
  var all: List<T> = first
  for item in second {
    if all.count(it => it == item) < second.count(it => it == item) { all.push(item) }
  }

  all
}
