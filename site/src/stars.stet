// A puzzle's scorecard, which has three parts: the steps that its nudges are at, the stars that
// help has forfeited, and the stars that were earned. scorecards.stet has the form that it's saved
// in.
import json { Json }
import ./answer { alike_through }
import ./grid { Cell }
import ./layout { is_on_board }
import ./pose { are_congruent, is_same_shape }

// An answer, as it lay on the board.
pub type Shape = List<Cell> where it.all(is_on_board)

fn count_like(shape: [Cell], shapes: [Shape]) -> Int {
  shapes.count(known => is_same_shape(known, shape))
}

// Each item is there as often as in the list that has more of it.
fn union<T: Equal + Copy>(first: [T], second: [T]) -> List<T> {
  claim every item: T { result.has(item) == (first.has(item) or second.has(item)) }

  var all: List<T> = first
  for item in second {
    if all.count(it => it == item) < second.count(it => it == item) { all.push(item) }
  }

  all
}

// When a moth was forfeited or starred. This only says which came first, if two tabs couldn't see
// each other's play. Am I warm? names no moth, since it's about them all.
pub data Stamp { at: Moment, moth: Shape? }
Stamp is Json

spec fn Stamp.concerns(self, shape: [Cell]) -> Bool {
  if @moth is some(moth) { are_congruent(moth, shape) }
}

fn Stamp.is_about(self, shape: [Cell]) -> Bool {
  claim result == @concerns(shape)

  if @moth is some(moth) { is_same_shape(moth, shape) } else { true }
}

// Where the nudges stand. An answer is in `taken` once for each step that its nudge has reached
// since the puzzle was last started over.
pub data NudgeSteps { restarts: Size = 0, taken: List<Shape> = [] }

fn NudgeSteps.reach(edit self, shape: Shape, step: Int) {
  if count_like(shape, @taken) < step { @taken.push(shape) }
}

fn NudgeSteps.merged(self, other: NudgeSteps) -> NudgeSteps {
  if @restarts > other.restarts { return self }
  if @restarts < other.restarts { return other }
  NudgeSteps { ..self, taken: union(@taken, other.taken) }
}

// All the help that has ever been given: each step that a nudge has given away, and whether
// Am I warm? has been asked.
pub data Forfeits { nudges: List<Shape> = [], was_asked: Bool = false, stamps: List<Stamp> = [] }

fn Forfeits.has_nudge(self, shape: [Cell]) -> Bool { count_like(shape, @nudges) > 0 }

fn Forfeits.has(self, shape: [Cell]) -> Bool { @was_asked or @has_nudge(shape) }

fn Forfeits.add_nudge(edit self, shape: Shape, step: Int, now: Moment) {
  if not @has_nudge(shape) { @stamps.push(Stamp { at: now, moth: shape }) }
  if count_like(shape, @nudges) < step { @nudges.push(shape) }
}

fn Forfeits.add_question(edit self, now: Moment) {
  if not @was_asked { @stamps.push(Stamp { at: now, moth: none }) }
  @was_asked = true
}

fn Forfeits.all_came_after(self, stars: Stars, moth: Shape) -> Bool {
  @stamps.all(help => not help.is_about(moth) or stars.had_before(moth, help.at))
}

fn Forfeits.merged(self, other: Forfeits) -> Forfeits {
  Forfeits {
    nudges: union(@nudges, other.nudges),
    was_asked: @was_asked or other.was_asked,
    stamps: union(@stamps, other.stamps),
  }
}

// The moths that were found without help.
pub data Stars { moths: List<Shape> = [], stamps: List<Stamp> = [] }

fn Stars.has(self, shape: [Cell]) -> Bool { @moths.any(known => is_same_shape(known, shape)) }

fn Stars.had_before(self, moth: Shape, time: Moment) -> Bool {
  @stamps.any(star => star.at < time and star.is_about(moth))
}

fn Stars.add(edit self, shape: Shape, now: Moment) {
  @moths.push(shape)
  @stamps.push(Stamp { at: now, moth: shape })
}

fn Stars.merged(self, other: Stars, is_kept: fn(Shape) -> Bool) -> Stars {
  Stars {
    moths: union(@moths, other.moths).filter(moth => is_kept(moth)),
    stamps: union(@stamps, other.stamps),
  }
}

pub type Scorecard {
  pub readonly steps: NudgeSteps,
  pub readonly forfeits: Forfeits,
  pub readonly stars: Stars,
}
  // Until the first start over, the nudges stand at all that they've given away.
  claim @steps.restarts > 0 or @steps.taken == @forfeits.nudges
  // No star is ever taken away, and no help is ever forgotten.
  claim every method {
    (old @stars.moths).is_prefix_of(@stars.moths)
      and (old @forfeits.nudges).is_prefix_of(@forfeits.nudges)
      and if old @forfeits.was_asked { @forfeits.was_asked }
  }

spec fn Scorecard.has_helped_with(self, shape: [Cell]) -> Bool {
  @forfeits.was_asked or any known in @forfeits.nudges { are_congruent(known, shape) }
}

spec fn Scorecard.is_starred(self, shape: [Cell]) -> Bool {
  any known in @stars.moths { are_congruent(known, shape) }
}

pub fn Scorecard.new(
  take steps: NudgeSteps = NudgeSteps {},
  take forfeits: Forfeits = Forfeits {},
  take stars: Stars = Stars {},
) -> Scorecard {
  proved require steps.restarts > 0 or steps.taken == forfeits.nudges

  Scorecard { steps, forfeits, stars }
}

pub fn Scorecard.nudge_step(self, shape: [Cell]) -> Int { count_like(shape, @steps.taken) }

pub fn Scorecard.was_nudged(self, shape: [Cell]) -> Bool { @forfeits.has_nudge(shape) }

pub fn Scorecard.has_star(self, shape: [Cell]) -> Bool {
  claim result == @is_starred(shape)

  @stars.has(shape)
}

pub fn Scorecard.note_nudge(edit self, shape: Shape, step: Int, now: Moment) {
  require step > 0
  spec before = old @forfeits
  claim @has_helped_with(shape)
  claim @stars == old @stars and @forfeits.was_asked == before.was_asked
  claim @forfeits.nudges == before.nudges or @forfeits.nudges == before.nudges + [shape]
  claim (old self).has_helped_with(shape)
    or @forfeits.stamps == before.stamps + [Stamp { at: now, moth: shape }]

  @forfeits.add_nudge(shape, step, now)
  @steps.reach(shape, step)
}

// The nudges begin again, but the stars that they've cost stay forfeited.
pub fn Scorecard.start_over(edit self) {
  claim every shape: List<Cell> { @nudge_step(shape) == 0 }
  claim @stars == old @stars and @forfeits == old @forfeits

  @steps = NudgeSteps { restarts: @steps.restarts + 1, taken: [] }
}

pub fn Scorecard.note_question(edit self, now: Moment) {
  claim @forfeits.was_asked and @stars == old @stars
  claim old @forfeits.was_asked
    or @forfeits.stamps == old @forfeits.stamps + [Stamp { at: now, moth: none }]

  @forfeits.add_question(now)
}

// This is for an answer that has just been made for the first time.
pub fn Scorecard.note_discovery(edit self, shape: Shape, now: Moment) {
  spec before = old @stars
  claim @stars.moths
    == if (old self).has_helped_with(shape) { before.moths } else { before.moths + [shape] }
  claim @forfeits == old @forfeits
  claim @stars.moths == before.moths
    or @stars.stamps == before.stamps + [Stamp { at: now, moth: shape }]

  // However it's turned, a moth that the player had help with never comes to show a star.
  claim every moth: Shape {
    if @has_helped_with(moth) and not (old self).is_starred(moth) { not @is_starred(moth) }
  }

  prove every moth: Shape {
    every known in @forfeits.nudges {
      if are_congruent(known, moth) and are_congruent(shape, moth) { are_congruent(known, shape) }
    }
  } by {
    alike_through(known, moth, shape)
  }

  if not @forfeits.has(shape) { @stars.add(shape, now) }
}

// One card for all that two tabs have noted, when neither could see the other's.
pub fn Scorecard.merged(self, other: Scorecard) -> Scorecard {
  claim every moth: Shape {
    result.has_helped_with(moth) == (@has_helped_with(moth) or other.has_helped_with(moth))
  }

  claim every moth: Shape {
    result.stars.moths.has(moth) == (@star_stands(moth, other) or other.star_stands(moth, self))
  }

  Scorecard {
    steps: @steps.merged(other.steps),
    forfeits: @forfeits.merged(other.forfeits),
    stars: @stars.merged(
      other.stars,
      moth => @keeps_star(moth, other) or other.keeps_star(moth, self),
    ),
  }
}

// A star only goes if the other card has help from before it was earned. A card that shows the star
// too had its help later, whatever the clock said.
spec fn Scorecard.star_stands(self, moth: Shape, other: Scorecard) -> Bool {
  @stars.moths.has(moth) and (other.is_starred(moth) or not other.had_help_first(moth, self))
}

spec fn Scorecard.had_help_first(self, moth: Shape, finder: Scorecard) -> Bool {
  any help in @forfeits.stamps {
    help.concerns(moth) and every star in finder.stars.stamps {
      if star.concerns(moth) { help.at <= star.at }
    }
  }
}

fn Scorecard.keeps_star(self, moth: Shape, other: Scorecard) -> Bool {
  claim result == @star_stands(moth, other)

  @stars.moths.has(moth) and (other.has_star(moth) or other.forfeits.all_came_after(@stars, moth))
}

// However late help is saved, and however its moth is turned, a find that came after it has no
// star.
pub proof fn late_help_costs_its_star(finder: Scorecard, asker: Scorecard, moth: Shape) {
  require asker.had_help_first(moth, finder), not asker.is_starred(moth)
  claim if finder.merged(asker) returns card { not card.is_starred(moth) }
  claim if asker.merged(finder) returns card { not card.is_starred(moth) }

  prove every known: Shape {
    if are_congruent(known, moth) { not finder.star_stands(known, asker) }
  } by {
    are_interchangeable(known, moth)
  }
}

proof fn are_interchangeable(first: Shape, second: Shape) {
  require are_congruent(first, second)
  claim every third: Shape { are_congruent(third, first) == are_congruent(third, second) } by {
    prove is_same_shape(second, second)
    alike_through(second, second, first)
    if are_congruent(third, first) { alike_through(third, first, second) }
    if are_congruent(third, second) { alike_through(third, second, first) }
  }
}
