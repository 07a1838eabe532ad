// Every discovery, in the form that's saved: a list of drawings for each puzzle's id.
import json { Json }
import ./answer { is_listed }
import ./discoveries { Discoveries }
import ./grid { Cell }
import ./pose { are_congruent }
import ./puzzle { Puzzle }
import ./sketch { drawing_of, drawn }

pub data Notebook { drawings: Map<Text, List<Text>> = Map() }
Notebook is Json

fn Notebook.shapes_of(self, puzzle: Puzzle) -> List<List<Cell>> {
  drawings = @drawings.get(puzzle.id()) else return []
  drawings.map(drawing => drawn(drawing))
}

// Saved text can be edited by hand, so only the drawings that really are answers count.
pub fn Notebook.discoveries(self, puzzle: Puzzle) -> Discoveries {
  spec saved = @shapes_of(puzzle)
  claim every shape in result.shapes { saved.has(shape) and is_listed(shape, puzzle.answers) }

  // No answer that has been saved is left out.
  claim every shape in saved {
    if is_listed(shape, puzzle.answers) {
      any known in result.shapes { known == shape or are_congruent(known, shape) }
    }
  }

  var found = Discoveries()
  for shape in @shapes_of(puzzle) {
    if puzzle.answer_like(shape) is not none { found.add(shape) }
  }

  found
}

// Returns whether the answer is new.
pub fn Notebook.record(edit self, puzzle: Puzzle, shape: [Cell]) -> Bool {
  // No drawing is ever erased, even one that its puzzle doesn't list.
  claim every id, kept in old @drawings {
    @drawings.get(id) is some(now) and kept.is_prefix_of(now)
  }

  // A new answer is written down, and one is only called old if there's a drawing of it.
  claim @drawings.get(puzzle.id()) is some(kept)
    and if result {
      kept.last() == drawing_of(shape)
    } else {
      any drawing in kept { are_congruent(drawn(drawing), shape) }
    }

  edit drawings = @drawings.get_or_insert(puzzle.id(), [])
  var found = Discoveries()
  for drawing in drawings { found.add(drawn(drawing)) }

  is_new = found.add(shape)
  if is_new { drawings.push(drawing_of(shape)) }
  is_new
}

spec fn Notebook.has_drawing(self, id: Text, drawing: Text) -> Bool {
  @drawings.get(id) is some(kept) and kept.has(drawing)
}

pub fn Notebook.merged(self, other: Notebook) -> Notebook {
  claim every id: Text, drawing: Text {
    result.has_drawing(id, drawing) == (@has_drawing(id, drawing) or other.has_drawing(id, drawing))
  }

  var all = @drawings
  for id, theirs in other.drawings {
    ours = @drawings.get(id) else []
    all[id] = ours + theirs.filter(drawing => not ours.has(drawing))
  }

  Notebook { drawings: all }
}
