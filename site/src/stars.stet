// The help that the player has had with one puzzle, and the stars that were earned without any.
import json { Json }
import ./answer { alike_through }
import ./grid { Cell }
import ./layout { is_on_board }
import ./pose { are_congruent, is_same_shape }

// An answer, as it lay on the board.
pub type Shape = List<Cell> where it.all(is_on_board)

// When a moth got its star, or first had help. Am I warm? names none, since it's about them all.
data Stamp { at: Moment, moth: Shape? }
Stamp is Json

spec fn Stamp.concerns(self, shape: [Cell]) -> Bool {
  if @moth is some(moth) { are_congruent(moth, shape) }
}

fn Stamp.is_about(self, shape: [Cell]) -> Bool {
  claim result == @concerns(shape)

  if @moth is some(moth) { is_same_shape(moth, shape) } else { true }
}

pub type Scorecard {
  starred: List<Shape> = [],
  // An answer is here once for each step that its nudge has ever reached.
  nudged: List<Shape> = [],
  // Whether Am I warm? has been asked.
  was_asked: Bool = false,
  // How often the puzzle has been started over, and the steps that were taken since the last time.
  pub readonly restarts: Size = 0,
  nudged_since_restart: List<Shape> = [],
  // These say which came first, if two tabs couldn't see each other's play. Older pages made none.
  star_stamps: List<Stamp> = [],
  help_stamps: List<Stamp> = [],
}
  // No star is ever taken away, and no help is ever forgotten.
  claim every method {
    (old @starred).is_prefix_of(@starred)
      and (old @nudged).is_prefix_of(@nudged)
      and if old @was_asked { @was_asked }
  }

pub Scorecard is Json

spec fn Scorecard.has_helped_with(self, shape: [Cell]) -> Bool {
  @was_asked or any known in @nudged { are_congruent(known, shape) }
}

spec fn Scorecard.is_starred(self, shape: [Cell]) -> Bool {
  any known in @starred { are_congruent(known, shape) }
}

pub fn Scorecard.new() -> Scorecard { Scorecard {} }

pub fn Scorecard.has_star(self, shape: [Cell]) -> Bool {
  claim result == @is_starred(shape)

  @starred.any(known => is_same_shape(known, shape))
}

fn count_like(shape: [Cell], shapes: [Shape]) -> Int {
  shapes.count(known => is_same_shape(known, shape))
}

pub fn Scorecard.was_nudged(self, shape: [Cell]) -> Bool { count_like(shape, @nudged) > 0 }

pub fn Scorecard.nudge_step(self, shape: [Cell]) -> Int {
  if @restarts == 0 { count_like(shape, @nudged) } else { count_like(shape, @nudged_since_restart) }
}

pub fn Scorecard.note_nudge(edit self, shape: Shape, step: Int, now: Moment) {
  require step > 0
  claim @has_helped_with(shape)
  claim @starred == old @starred and @was_asked == old @was_asked
  claim @nudged == old @nudged or @nudged == old @nudged + [shape]
  claim (old self).has_helped_with(shape)
    or @help_stamps == old @help_stamps + [Stamp { at: now, moth: shape }]

  if not @was_nudged(shape) { @help_stamps.push(Stamp { at: now, moth: shape }) }
  if count_like(shape, @nudged) < step { @nudged.push(shape) }
  if @restarts > 0 and @nudge_step(shape) < step { @nudged_since_restart.push(shape) }
}

// The nudges begin again, but the stars that they've cost stay forfeited.
pub fn Scorecard.start_over(edit self) {
  claim every shape: List<Cell> { @nudge_step(shape) == 0 }
  claim @starred == old @starred and @nudged == old @nudged and @was_asked == old @was_asked

  @restarts += 1
  @nudged_since_restart.clear()
}

pub fn Scorecard.note_question(edit self, now: Moment) {
  claim @was_asked and @starred == old @starred
  claim old @was_asked or @help_stamps == old @help_stamps + [Stamp { at: now, moth: none }]

  if not @was_asked { @help_stamps.push(Stamp { at: now, moth: none }) }
  @was_asked = true
}

// This is for an answer that has just been made for the first time.
pub fn Scorecard.note_discovery(edit self, shape: Shape, now: Moment) {
  claim @starred
    == if (old self).has_helped_with(shape) { old @starred } else { old @starred + [shape] }
  claim @nudged == old @nudged and @was_asked == old @was_asked
  claim @starred == old @starred
    or @star_stamps == old @star_stamps + [Stamp { at: now, moth: shape }]

  // However it's turned, a moth that the player had help with never comes to show a star.
  claim every moth: Shape {
    if @has_helped_with(moth) and not (old self).is_starred(moth) { not @is_starred(moth) }
  }

  prove every moth: Shape {
    every known in @nudged {
      if are_congruent(known, moth) and are_congruent(shape, moth) { are_congruent(known, shape) }
    }
  } by {
    alike_through(known, moth, shape)
  }

  if @was_asked or @was_nudged(shape) { return }
  @starred.push(shape)
  @star_stamps.push(Stamp { at: now, moth: shape })
}

// One card for all that two tabs have noted, when neither could see the other's.
pub fn Scorecard.merged(self, other: Scorecard) -> Scorecard {
  claim every moth: Shape {
    result.has_helped_with(moth) == (@has_helped_with(moth) or other.has_helped_with(moth))
  }

  claim every moth: Shape {
    result.starred.has(moth) == (@star_stands(moth, other) or other.star_stands(moth, self))
  }

  restarts = max(@restarts, other.restarts)
  Scorecard {
    starred: union(@starred, other.starred)
      .filter(moth => @keeps_star(moth, other) or other.keeps_star(moth, self)),
    nudged: union(@nudged, other.nudged),
    was_asked: @was_asked or other.was_asked,
    restarts,
    nudged_since_restart: union(@steps_since(restarts), other.steps_since(restarts)),
    star_stamps: union(@star_stamps, other.star_stamps),
    help_stamps: union(@help_stamps, other.help_stamps),
  }
}

// A star only goes if the other card has help from before it was earned. A card that shows the star
// too had its help later, whatever the clock said.
spec fn Scorecard.star_stands(self, moth: Shape, other: Scorecard) -> Bool {
  @starred.has(moth) and (other.is_starred(moth) or not other.had_help_first(moth, self))
}

spec fn Scorecard.had_help_first(self, moth: Shape, finder: Scorecard) -> Bool {
  any help in @help_stamps {
    help.concerns(moth) and every star in finder.star_stamps {
      if star.concerns(moth) { help.at <= star.at }
    }
  }
}

fn Scorecard.keeps_star(self, moth: Shape, other: Scorecard) -> Bool {
  claim result == @star_stands(moth, other)

  if not @starred.has(moth) { return false }
  other.has_star(moth)
    or other.help_stamps.all(help => not help.is_about(moth) or @was_starred_before(moth, help.at))
}

fn Scorecard.was_starred_before(self, moth: Shape, time: Moment) -> Bool {
  @star_stamps.any(star => star.at < time and star.is_about(moth))
}

fn Scorecard.steps_since(self, restarts: Size) -> List<Shape> {
  if @restarts == restarts { @nudged_since_restart } else { [] }
}

// Each item is there as often as in the list that has more of it.
fn union<T: Equal + Copy>(first: [T], second: [T]) -> List<T> {
  claim every item: T { result.has(item) == (first.has(item) or second.has(item)) }

  var all: List<T> = first
  for item in second {
    if all.count(it => it == item) < second.count(it => it == item) { all.push(item) }
  }

  all
}

// However late help is saved, and however its moth is turned, a find that came after it has no
// star.
pub proof fn late_help_costs_its_star(finder: Scorecard, asker: Scorecard, moth: Shape) {
  require asker.had_help_first(moth, finder), not asker.is_starred(moth)
  claim if finder.merged(asker) returns card { not card.is_starred(moth) }
  claim if asker.merged(finder) returns card { not card.is_starred(moth) }

  prove every known: Shape {
    if are_congruent(known, moth) { not finder.star_stands(known, asker) }
  } by {
    are_interchangeable(known, moth)
  }
}

proof fn are_interchangeable(first: Shape, second: Shape) {
  require are_congruent(first, second)
  claim every third: Shape { are_congruent(third, first) == are_congruent(third, second) } by {
    prove is_same_shape(second, second)
    alike_through(second, second, first)
    if are_congruent(third, first) { alike_through(third, first, second) }
    if are_congruent(third, second) { alike_through(third, second, first) }
  }
}
