// Each puzzle's scorecard by its id. These aren't in the notebook, where a tab that's still running
// an older page would drop them.
import json { Json }
import ./puzzle { Puzzle }
import ./stars { Scorecard }

pub data Scorecards { cards: Map<Text, Scorecard> = Map() }
Scorecards is Json

pub fn Scorecards.card_of(self, puzzle: Puzzle) -> Scorecard {
  @cards.get(puzzle.id()) else Scorecard()
}

pub fn Scorecards.card_for(edit self, puzzle: Puzzle) -> edit Scorecard {
  @cards.get_or_insert(puzzle.id(), Scorecard())
}

pub fn Scorecards.merged(self, other: Scorecards) -> Scorecards {
  var both = @cards
  for id, card in other.cards {
    if @cards.get(id) != card { both[id] = @cards.get(id)?.merged(card) else card }
  }

  Scorecards { cards: both }
}
