// The puzzles that searches in this browser have found, in the form that's saved: a line for each.
import json { Json }
import ./puzzle { Puzzle }

pub data WildPuzzles { lines: List<Text> = [] }
WildPuzzles is Json

pub fn WildPuzzles.puzzles(self) -> List<Puzzle> {
  @lines.filter_map(line => Puzzle.from_line(line))
}

pub fn WildPuzzles.mend(edit self, whole: Puzzle) {
  for edit line in @lines {
    if Puzzle.from_line(line)?.id() == whole.id() { line = whole.line() }
  }
}

pub fn WildPuzzles.withdraw(edit self, puzzle: Puzzle) {
  @lines.retain(line => Puzzle.from_line(line)?.id() != puzzle.id())
}

// Adds the puzzles that this tab last tried to save, after the others, which keep their numbers.
// One that was saved then and is gone now has been withdrawn, unless this tab's own search found
// it.
pub fn WildPuzzles.merged(
  self,
  last_tried: WildPuzzles,
  saved_then: WildPuzzles,
  searched: [Text],
) -> WildPuzzles {
  unsaved = last_tried.lines
    .filter(line => searched.has(line) or not saved_then.lines.has(line))
    .filter(line => not @lines.any(saved => have_same_pieces(saved, line)))
  WildPuzzles { lines: @lines + unsaved }
}

fn have_same_pieces(line: Str, other: Str) -> Bool { line.cut(':').0 == other.cut(':').0 }
