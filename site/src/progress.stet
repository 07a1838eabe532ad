// What the browser keeps between visits: the discoveries and stars, and the boards as they were
// left.
import storage
import ./answer { lists_every_answer }
import ./backup
import ./catalog
import ./desk { Desk }
import ./grid { Cell }
import ./merging { merging_slot }
import ./notebook { Notebook }
import ./position { Position }
import ./puzzle { Puzzle }
import ./scorecards { Scorecards }
import ./stars { Shape }
import ./wild_puzzles { WildPuzzles }

// Each slot is named here, where Stet can check that it's still read under the same key.
live desk_slot = storage.slot("desk", Desk {})
live notebook_slot = storage.slot("notebook", Notebook {})
live scorecards_slot = storage.slot("scorecards", Scorecards {})
live wild_slot = storage.slot("wild", WildPuzzles {})

live desk = merging_slot(@desk_slot, "desk", Desk {}, (saved, own, base) => saved.merged(own, base))

live notebook =
  merging_slot(@notebook_slot, "notebook", Notebook {}, (saved, own, _) => saved.merged(own))

live scorecards =
  merging_slot(@scorecards_slot, "scorecards", Scorecards {}, (saved, own, _) => saved.merged(own))

// The lines that this tab's searches have found.
var searched_lines = List<Text>()

live wild = merging_slot(
  @wild_slot,
  "wild",
  WildPuzzles {},
  (saved, own, base) => saved.merged(own, base, @searched_lines),
)

// A crash may take the boards' latest moves, but nothing that has been found or forfeited.
live notebook_backup = backup.of(@notebook_slot, "notebook", on.read: @notebook.restore(value))

live scorecards_backup =
  backup.of(@scorecards_slot, "scorecards", on.read: @scorecards.restore(value))

live wild_backup = backup.of(@wild_slot, "wild", on.read: @wild.restore(value))

live wild_puzzles = @wild.value.puzzles()
pub live puzzles = catalog.puzzles + @wild_puzzles
pub live found = @puzzles.map(puzzle => @notebook.value.discoveries(puzzle))
pub live found_count = @found.sum(discoveries => discoveries.shapes.size)
pub live answer_count = @puzzles.sum(puzzle => puzzle.answers.size)

pub live cards = @puzzles.map(puzzle => @scorecards.value.card_of(puzzle))

pub live star_counts = List.filled_by(@puzzles.size, number => {
  @found[number].shapes.count(shape => @cards[number].has_star(shape))
})

pub fn name_of(number: Int) -> Text {
  catalog.names.get(number) else "Wild {number - catalog.names.size + 1}"
}

// A wild puzzle's number changes when another is saved ahead of it. This is none if it has gone.
pub fn number_now(earlier_number: Int, id: Str) -> Int? {
  if @puzzles.get(earlier_number)?.id() == id { return earlier_number }
  catalog.puzzles.size + try @wild_puzzles.find_where(puzzle => puzzle.id() == id)
}

// Returns the new puzzle's number, or none if there's already one with those pieces.
pub fn add_wild(puzzle: Puzzle) -> Int? {
  proved require lists_every_answer(puzzle.pieces, puzzle.answers)

  if @puzzles.any(known => known.has_all(puzzle.pieces)) { return none }
  @searched_lines.push(puzzle.line())
  @wild.change(it => it.lines.push(puzzle.line()))
  @puzzles.size - 1
}

pub fn mend_wild(whole: Puzzle) {
  proved require lists_every_answer(whole.pieces, whole.answers)

  @wild.change(it => it.mend(whole))
}

pub fn withdraw_wild(puzzle: Puzzle) { @wild.change(it => it.withdraw(puzzle)) }

pub fn is_wild(number: Int) -> Bool { number >= catalog.puzzles.size }

pub fn is_finished(number: Int) -> Bool {
  @found[number].shapes.size == @puzzles[number].answers.size
}

// The first puzzle after this one that still hides an answer, going round from the last to the
// first.
pub fn next_unfinished(number: Int) -> Int? {
  later = List.filled_by(@puzzles.size - 1, step => (number + step + 1) % @puzzles.size)
  later.first_where(other => not is_finished(other))
}

// Returns whether the answer is new.
pub fn record(puzzle: Puzzle, shape: [Cell]) -> Bool {
  @notebook.change(it => it.record(puzzle, shape))
}

pub fn note_discovery(puzzle: Puzzle, shape: Shape) {
  @scorecards.change(it => it.card_for(puzzle).note_discovery(shape, Clock.now()))
}

pub fn note_nudge(puzzle: Puzzle, take shape: Shape, step: Int) {
  @scorecards.change(it => it.card_for(puzzle).note_nudge(shape, step, Clock.now()))
}

pub fn note_question(puzzle: Puzzle) {
  @scorecards.change(it => it.card_for(puzzle).note_question(Clock.now()))
}

pub fn note_restart(puzzle: Puzzle) { @scorecards.change(it => it.card_for(puzzle).start_over()) }

pub fn last_open() -> Int { @desk.value.open.clamp(0, @puzzles.size - 1) }

pub fn position_of(number: Int) -> Position { @desk.value.position_of(@puzzles[number]) }

pub fn keep_position(number: Int, position: Position) {
  id = @puzzles[number].id()
  @desk.change(it => {
    it.open = number
    it.set_board(id, position.layout.poses(), position.pin)
  })
}

pub fn retry_failed_saves() {
  @wild.retry()
  @scorecards.retry()
  @notebook.retry()
}
