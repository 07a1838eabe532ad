// Which puzzle is open. A wild puzzle's number changes when another is saved ahead of it, and the
// puzzle can vanish, so the bookmark follows its id.
import ./catalog
import ./progress
import ./saves

data Mark { number: Int, id: Text }

fn mark_at(number: Int) -> Mark { Mark { number, id: progress.puzzles[number].id() } }

var mark = mark_at(saves.open_number().clamp(0, progress.puzzles.size - 1))

live number_now: Int? = if progress.puzzles.get(@mark.number)?.id() == @mark.id {
  @mark.number
} else {
  saves.wild_puzzles.find_where(wild => wild.id() == @mark.id).map(at => catalog.puzzles.size + at)
}

pub live has_lost_its_puzzle = @number_now is none

// If the puzzle has vanished, this is the one that took its place, or else the first.
pub live number = @number_now
  else if @mark.number < progress.puzzles.size { @mark.number } else { 0 }

pub fn move_to(wanted: Int) { @mark = mark_at(wanted) }
