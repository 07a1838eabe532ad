// Each puzzle's scorecard by its id, in the form that's saved. These aren't in the notebook, where
// a tab that's still running an older page would drop them.
import json { Json }
import ./puzzle { Puzzle }
import ./stars { Forfeits, NudgeSteps, Scorecard, Shape, Stamp, Stars }

pub data Scorecards { cards: Map<Text, SavedCard> = Map() }
Scorecards is Json

// Each version of the page has added fields and changed none, since old saves have to open, and an
// older page may still be running in another tab. No other file needs to know this form.
pub data SavedCard {
  // The first cards had just these. `nudged` served for the steps as well as the forfeits.
  starred: List<Shape> = [],
  nudged: List<Shape> = [],
  was_asked: Bool = false,
  // Start over clears the steps but not the forfeits, so from then on they have a list of their
  // own.
  restarts: Size = 0,
  nudged_since_restart: List<Shape> = [],
  // These came with merging, so a star or a forfeit from before that has no stamp.
  star_stamps: List<Stamp> = [],
  help_stamps: List<Stamp> = [],
}

SavedCard is Json

fn SavedCard.of(card: Scorecard) -> SavedCard {
  claim if result.scorecard() returns read_back { read_back == card }

  SavedCard {
    starred: card.stars.moths,
    nudged: card.forfeits.nudges,
    was_asked: card.forfeits.was_asked,
    restarts: card.steps.restarts,
    nudged_since_restart: if card.steps.restarts == 0 { [] } else { card.steps.taken },
    star_stamps: card.stars.stamps,
    help_stamps: card.forfeits.stamps,
  }
}

fn SavedCard.scorecard(self) -> Scorecard {
  taken = if @restarts == 0 { @nudged } else { @nudged_since_restart }
  Scorecard(
    steps: NudgeSteps { restarts: @restarts, taken },
    forfeits: Forfeits { nudges: @nudged, was_asked: @was_asked, stamps: @help_stamps },
    stars: Stars { moths: @starred, stamps: @star_stamps },
  )
}

pub fn Scorecards.card_of(self, puzzle: Puzzle) -> Scorecard {
  @cards.get(puzzle.id())?.scorecard() else Scorecard()
}

pub fn Scorecards.change(edit self, puzzle: Puzzle, make_change: fn(edit Scorecard)) {
  var card = @card_of(puzzle)
  make_change(edit card)
  @cards[puzzle.id()] = SavedCard.of(card)
}

pub fn Scorecards.merged(self, other: Scorecards) -> Scorecards {
  var both = @cards
  for id, theirs in other.cards {
    match @cards.get(id) {
      none => both[id] = theirs
      some(ours) => if ours != theirs {
        both[id] = SavedCard.of(ours.scorecard().merged(theirs.scorecard()))
      }
    }
  }

  Scorecards { cards: both }
}
