// Whether the pieces that the player has joined are part of an answer.
//
// A puzzle lists just one way to build each answer, and there can be others. So this lays the
// answer's outline over the joined pieces in every way, and tries to fill the rest of it.
import ./answer { Answer }
import ./discoveries { Discoveries }
import ./grid { Cell }
import ./joins { largest_group }
import ./layout { Layout, Piece }
import ./pose { Pose, facings, is_same_shape }

pub table Warmth | sentence: Str {
  warm           | "Warm: these pieces are part of an answer you haven't found."
  already_found  | "These pieces only lead to a moth you already have."
  cold           | "Cold: no answer has these pieces joined like this."
}

pub data Reply { group: List<Int>, warmth: Warmth }

// The pieces that a question would be about, if one can be asked.
pub fn group_to_ask_about(layout: Layout) -> List<Int>? {
  group = largest_group(layout.laid())
  if 2 <= group.size < layout.pieces.size { group } else { none }
}

pub fn reply_for(layout: Layout, answers: [Answer], found: Discoveries) -> Reply? {
  group = try group_to_ask_about(layout)
  reached = answers.filter(answer => can_complete(layout.pieces, group, answer.shape))
  warmth = if reached.any(answer => not found.has(answer.shape)) {
    Warmth.warm
  } else if reached.is_empty() {
    Warmth.cold
  } else {
    Warmth.already_found
  }

  Reply { group, warmth }
}

fn can_complete(pieces: [Piece], group: [Int], shape: [Cell]) -> Bool {
  // Some square of the outline has to lie on this one.
  anchor = pieces[group[0]].cells[0]
  facings.any(facing => {
    shape.any(from => can_fill(pieces, group, shape, facing.pinning(from, anchor)))
  })
}

fn can_fill(pieces: [Piece], group: [Int], shape: [Cell], placing: Pose) -> Bool {
  outline = placing.lay(shape)
  held = group.flat_map(index => pieces[index].cells)
  if not held.all(cell => outline.has(cell)) { return false }

  room = outline.filter(cell => not held.has(cell))
  choices = List.filled_by(pieces.size, index => choices_for(pieces[index], group.has(index), room))
  shapes = pieces.map(piece => piece.shape)
  one_of_each(choices).any(poses => makes(shapes, poses, shape))
}

fn choices_for(piece: Piece, is_held: Bool, room: [Cell]) -> List<Pose> {
  if is_held { return [piece.pose] }
  poses = facings.flat_map(facing => room.map(spot => facing.pinning(piece.shape[0], spot)))
  poses.filter(pose => piece.shape.all(cell => room.has(pose.apply(cell))))
}

fn one_of_each(choices: [List<Pose>]) -> List<List<Pose>> {
  last = choices.last() else return [[]]
  one_of_each(choices[..choices.size - 1]).flat_map(earlier => last.map(pose => earlier + [pose]))
}

fn makes(pieces: [List<Cell>], poses: [Pose], shape: [Cell]) -> Bool {
  Answer.of(pieces, poses) is some(built) and is_same_shape(shape, built.shape)
}
