// Every discovery, in the form that's saved: a list of drawings for each puzzle's id.
import json { Json }
import ./answer { is_listed }
import ./discoveries { Discoveries }
import ./grid { Cell }
import ./pose { is_same_shape }
import ./puzzle { Puzzle }
import ./sketch { drawing_of, drawn }

pub data Notebook { drawings: Map<Text, List<Text>> = Map() }
Notebook is Json

// Saved text can be edited by hand, so only the drawings that really are answers count.
pub fn Notebook.discoveries(self, puzzle: Puzzle) -> Discoveries {
  claim every shape in result.shapes { is_listed(shape, puzzle.answers) }

  var found = Discoveries()
  drawings = @drawings.get(puzzle.id()) else return found
  for shape in drawings.map(drawing => drawn(drawing)) {
    if puzzle.answer_like(shape) is not none { found.add(shape) }
  }

  found
}

// Returns whether the answer is new.
pub fn Notebook.record(edit self, puzzle: Puzzle, shape: [Cell]) -> Bool {
  // No drawing is ever erased, even one that its puzzle doesn't list.
  claim every id, kept in old @drawings {
    @drawings.get(id) is some(now) and kept.is_prefix_of(now)
  }

  edit drawings = @drawings.get_or_insert(puzzle.id(), [])
  var found = Discoveries()
  for drawing in drawings { found.add(drawn(drawing)) }

  is_new = found.add(shape)
  if is_new { drawings.push(drawing_of(shape)) }
  is_new
}
