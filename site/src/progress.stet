// Every puzzle in the cabinet by its number, and how far the player has got with it.
import ./catalog
import ./position { Position }
import ./saves

pub live puzzles = catalog.puzzles + saves.wild_puzzles
pub live found = @puzzles.map(puzzle => saves.discoveries(puzzle))
pub live cards = @puzzles.map(puzzle => saves.card_of(puzzle))
pub live found_count = @found.sum(discoveries => discoveries.shapes.size)
pub live answer_count = @puzzles.sum(puzzle => puzzle.answers.size)

pub live star_counts = List.filled_by(@puzzles.size, number => {
  @found[number].shapes.count(shape => @cards[number].has_star(shape))
})

pub fn name_of(number: Int) -> Text {
  catalog.names.get(number) else "Wild {number - catalog.names.size + 1}"
}

pub fn is_wild(number: Int) -> Bool { number >= catalog.puzzles.size }

pub fn is_finished(number: Int) -> Bool {
  @found[number].shapes.size == @puzzles[number].answers.size
}

// The first puzzle after this one that still hides an answer, going round from the last to the
// first.
pub fn next_unfinished(number: Int) -> Int? {
  later = List.filled_by(@puzzles.size - 1, step => (number + step + 1) % @puzzles.size)
  later.first_where(other => not is_finished(other))
}

pub fn position_of(number: Int) -> Position { saves.position_of(@puzzles[number]) }
