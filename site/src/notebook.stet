// Every discovery, in the form that's saved: a list of drawings for each puzzle's id.
import json { Json }
import ./discoveries { Discoveries }
import ./grid { Cell }
import ./pose { is_same_shape }
import ./puzzle { Puzzle }
import ./sketch { drawing_of, drawn }

pub data Notebook { drawings: Map<Text, List<Text>> = Map() }
Notebook is Json

// Saved text can be edited by hand, so only the drawings that really are answers count.
pub fn Notebook.discoveries(self, puzzle: Puzzle) -> Discoveries {
  var found = Discoveries()
  drawings = @drawings.get(puzzle.id()) else return found
  for shape in drawings.map(drawing => drawn(drawing)) {
    if puzzle.answer_like(shape) is not none { found.add(shape) }
  }

  found
}

// Returns whether the answer is new.
pub fn Notebook.record(edit self, puzzle: Puzzle, shape: [Cell]) -> Bool {
  var found = @discoveries(puzzle)
  is_new = found.add(shape)
  @drawings[puzzle.id()] = found.shapes.map(known => drawing_of(known))
  is_new
}
