// The puzzles that searches in this browser have found, in the form that's saved: a line for each.
import json { Json }
import ./puzzle { Puzzle }

pub data WildPuzzles { lines: List<Text> = [] }
WildPuzzles is Json

pub fn WildPuzzles.puzzles(self) -> List<Puzzle> {
  @lines.filter_map(line => Puzzle.from_line(line))
}

pub fn WildPuzzles.mend(edit self, whole: Puzzle) {
  for edit line in @lines {
    if Puzzle.from_line(line)?.id() == whole.id() { line = whole.line() }
  }
}

pub fn WildPuzzles.withdraw(edit self, puzzle: Puzzle) {
  @lines.retain(line => Puzzle.from_line(line)?.id() != puzzle.id())
}

// The saved puzzles keep their numbers, and one that both have is listed once. One that has gone
// since `base` was withdrawn, unless this tab searched it out, since such a one never is.
pub fn WildPuzzles.merged(
  self,
  own: WildPuzzles,
  base: WildPuzzles,
  searched: [Text],
) -> WildPuzzles {
  unsaved = own.lines
    .filter(line => searched.has(line) or not base.lines.has(line))
    .filter(line => not @lines.any(saved => have_same_pieces(saved, line)))
  WildPuzzles { lines: @lines + unsaved }
}

fn have_same_pieces(line: Str, other: Str) -> Bool { line.cut(':').0 == other.cut(':').0 }
