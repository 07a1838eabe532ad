// What the browser keeps between visits, and every change that's made to it.
import storage
import ./answer { lists_every_answer }
import ./backup
import ./desk { Desk }
import ./discoveries { Discoveries }
import ./grid { Cell }
import ./merging { merging_slot }
import ./notebook { Notebook }
import ./position { Position }
import ./puzzle { Puzzle }
import ./scorecards { Scorecards }
import ./stars { Scorecard, Shape }
import ./wild_puzzles { WildPuzzles }

// Each slot is made here from a constant, so that Stet can check that its key never changes.
// The desk alone has no backup, since a crash may take the boards' latest moves.
const desk_key = "desk"
live desk_slot = storage.slot(desk_key, Desk {})

live desk = merging_slot(@desk_slot, desk_key, Desk {}, Desk.merged)

const notebook_key = "notebook"
live notebook_slot = storage.slot(notebook_key, Notebook {})

live notebook =
  merging_slot(@notebook_slot, notebook_key, Notebook {}, (saved, tried, _) => saved.merged(tried))

live notebook_backup = backup.of(@notebook_slot, notebook_key, on.read: @notebook.merge_in(value))

const cards_key = "scorecards"
live cards_slot = storage.slot(cards_key, Scorecards {})

live cards =
  merging_slot(@cards_slot, cards_key, Scorecards {}, (saved, tried, _) => saved.merged(tried))

live cards_backup = backup.of(@cards_slot, cards_key, on.read: @cards.merge_in(value))

// The wild puzzles that this tab's searches have found.
var searched_lines = List<Text>()

const wild_key = "wild"
live wild_slot = storage.slot(wild_key, WildPuzzles {})

live wild = merging_slot(
  @wild_slot,
  wild_key,
  WildPuzzles {},
  (saved, tried, saved_then) => saved.merged(tried, saved_then, @searched_lines),
)

live wild_backup = backup.of(@wild_slot, wild_key, on.read: @wild.merge_in(value))

// This comes just before `keep_position`, which saves all that the desk has failed to. So the desk
// is left out. It has to be last, since a board that was built with help mustn't outlast the record
// of that help, and the board that it replaces may be the only saved trace of a moth.
pub fn retry_failed_saves() {
  if @wild_slot.has_failed { @wild.save_again() }
  if @cards_slot.has_failed { @cards.save_again() }
  if @notebook_slot.has_failed { @notebook.save_again() }
}

pub fn open_number() -> Int { @desk.value.open }

pub fn position_of(puzzle: Puzzle) -> Position { @desk.value.position_of(puzzle) }

pub fn keep_position(number: Int, puzzle: Puzzle, position: Position) {
  @desk.change(it => {
    it.open = number
    it.set_board(puzzle.id(), position.layout.poses(), position.pin)
  })
}

pub fn discoveries(puzzle: Puzzle) -> Discoveries { @notebook.value.discoveries(puzzle) }

// Returns whether the answer is new.
pub fn record(puzzle: Puzzle, shape: [Cell]) -> Bool {
  @notebook.change(it => it.record(puzzle, shape))
}

pub fn card_of(puzzle: Puzzle) -> Scorecard { @cards.value.card_of(puzzle) }

pub fn note_discovery(puzzle: Puzzle, shape: Shape) {
  @cards.change(it => it.change(puzzle, card => card.note_discovery(shape, Clock.now())))
}

pub fn note_nudge(puzzle: Puzzle, take shape: Shape, step: Int) {
  @cards.change(it => it.change(puzzle, card => card.note_nudge(shape, step, Clock.now())))
}

pub fn note_question(puzzle: Puzzle) {
  @cards.change(it => it.change(puzzle, card => card.note_question(Clock.now())))
}

pub fn note_restart(puzzle: Puzzle) {
  @cards.change(it => it.change(puzzle, card => card.start_over()))
}

pub live wild_puzzles = @wild.value.puzzles()

pub fn add_wild(puzzle: Puzzle) {
  proved require lists_every_answer(puzzle.pieces, puzzle.answers)

  @searched_lines.push(puzzle.line())
  @wild.change(it => it.lines.push(puzzle.line()))
}

pub fn mend_wild(whole: Puzzle) {
  proved require lists_every_answer(whole.pieces, whole.answers)

  @wild.change(it => it.mend(whole))
}

pub fn withdraw_wild(puzzle: Puzzle) { @wild.change(it => it.withdraw(puzzle)) }
