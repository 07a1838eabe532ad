// Whether the pieces that the player has joined are part of an answer.
//
// A puzzle lists just one way to build each answer, and there can be others. So this lays the
// answer's outline over the joined pieces in every way, and tries to fill the rest of it.
import ./answer { Answer, are_posed, is_listed }
import ./discoveries { Discoveries }
import ./grid { Cell }
import ./joins { is_largest_group, largest_group }
import ./layout { Layout, Piece }
import ./pose { Pose, are_congruent, carries, covers_exactly, facings, is_same_shape }

pub table Warmth | sentence: Str {
  warm           | "Warm: these pieces are part of an answer you haven't found."
  already_found  | "These pieces only lead to a moth you already have."
  cold           | "Cold: no answer has these pieces joined like this."
}

pub data Reply { group: List<Int>, warmth: Warmth }

// The target is made of these pieces, and those of the group lie in it just where they are now.
// The others can be anywhere, on the board or off it.
spec fn completes(target: Answer, pieces: [Piece], group: [Int]) -> Bool {
  are_posed(pieces.map(piece => piece.shape), target.poses, target.laid)
    and every i in 0..pieces.size { not group.has(i) or target.poses[i] == pieces[i].pose }
}

// Some way of building the shape, slid, turned or mirrored, has the group in it.
spec fn is_part_of(pieces: [Piece], group: [Int], shape: [Cell]) -> Bool {
  any target: Answer {
    completes(target, pieces, group) and are_congruent(shape, target.shape)
  }
}

// The pieces that a question would be about, if one can be asked.
pub fn group_to_ask_about(layout: Layout) -> List<Int>? {
  claim any group: List<Int> {
    is_largest_group(group, layout.laid())
      and if 2 <= group.size < layout.pieces.size { result == group } else { result is none }
  }

  group = largest_group(layout.laid())
  if 2 <= group.size < layout.pieces.size { group } else { none }
}

pub fn reply_for(layout: Layout, answers: [Answer], found: Discoveries) -> Reply? {
  claim result?.group == group_to_ask_about(layout)
  claim if result is some(reply) {
    (reply.warmth == :warm) == any answer in answers {
      is_part_of(layout.pieces, reply.group, answer.shape) and not found.has(answer.shape)
    }
  }

  claim if result is some(reply) {
    (reply.warmth == :cold)
      == every answer in answers { not is_part_of(layout.pieces, reply.group, answer.shape) }
  }

  // Nobody is told to give up on a join that they could have finished.
  claim if result is some(reply) and reply.warmth == :cold {
    every target: Answer {
      not (completes(target, layout.pieces, reply.group) and is_listed(target.shape, answers))
    }
  }

  group = try group_to_ask_about(layout)
  reached = answers.filter(answer => can_complete(layout.pieces, group, answer.shape))
  warmth = if reached.any(answer => not found.has(answer.shape)) {
    Warmth.warm
  } else if reached.is_empty() {
    Warmth.cold
  } else {
    Warmth.already_found
  }

  Reply { group, warmth }
}

fn can_complete(pieces: [Piece], group: [Int], shape: [Cell]) -> Bool {
  require group.all(index => 0 <= index < pieces.size)
  claim result == is_part_of(pieces, group, shape)

  // Some square of the outline has to lie on this one.
  anchor = pieces[group[0]].cells[0]
  facings.any(facing => {
    shape.any(from => can_fill(pieces, group, shape, facing.pinning(from, anchor)))
  })
}

fn can_fill(pieces: [Piece], group: [Int], shape: [Cell], placing: Pose) -> Bool {
  require group.all(index => 0 <= index < pieces.size)
  require pieces.all(piece => piece.shape.size > 0)
  claim if result { is_part_of(pieces, group, shape) }
  claim every target: Answer {
    if completes(target, pieces, group) and covers_exactly(placing, shape, target.shape) { result }
  }

  outline = placing.lay(shape)
  held = group.flat_map(index => pieces[index].cells)
  room = outline.filter(cell => not held.has(cell))
  prove every target: Answer {
    if completes(target, pieces, group) and covers_exactly(placing, shape, target.shape) {
      (every cell in held { outline.has(cell) }) and every i in 0..pieces.size {
        group.has(i) or every cell in target.laid[i] { room.has(cell) }
      }
    }
  } by {
    prove every i in group { target.laid[i] == pieces[i].cells }
    prove every cell in target.shape { outline.has(cell) }
    prove every i in 0..pieces.size {
      every cell in target.laid[i] { target.shape.has(cell) }
    }
  }

  if not held.all(cell => outline.has(cell)) { return false }

  choices = List.filled_by(pieces.size, index => choices_for(pieces[index], group.has(index), room))
  shapes = pieces.map(piece => piece.shape)
  ways = one_of_each(choices)
  prove every target: Answer {
    if completes(target, pieces, group) and covers_exactly(placing, shape, target.shape) {
      ways.has(target.poses)
    }
  } by {
    prove every i in 0..pieces.size { choices[i].has(target.poses[i]) }
  }

  ways.any(poses => makes(shapes, poses, shape))
}

fn choices_for(piece: Piece, is_held: Bool, room: [Cell]) -> List<Pose> {
  claim if is_held { result == [piece.pose] }
  claim every pose: Pose {
    fits = every cell in piece.shape {
      any spot in room { carries(pose, cell, spot) }
    }

    if fits and not is_held and piece.shape.size > 0 { result.has(pose) }
  }

  if is_held { return [piece.pose] }
  poses = facings.flat_map(facing => room.map(spot => facing.pinning(piece.shape[0], spot)))
  prove every pose: Pose {
    every spot in room {
      if piece.shape.size > 0 and carries(pose, piece.shape[0], spot) { poses.has(pose) }
    }
  } by {
    prove facings.has(pose.facing)
    prove pose.facing.pinning(piece.shape[0], spot) == pose
  }

  poses.filter(pose => piece.shape.all(cell => room.has(pose.apply(cell))))
}

fn one_of_each(choices: [List<Pose>]) -> List<List<Pose>> {
  claim every poses: List<Pose> {
    result.has(poses)
      == (poses.size == choices.size and every i in 0..poses.size { choices[i].has(poses[i]) })
  }

  last = choices.last() else return [[]]
  starts = one_of_each(choices[..choices.size - 1])
  all = starts.flat_map(start => last.map(pose => start + [pose]))
  prove every poses: List<Pose> {
    if poses.size == choices.size and every i in 0..poses.size { choices[i].has(poses[i]) } {
      all.has(poses)
    }
  } by {
    end = poses.size - 1
    prove starts.has(poses[..end]) and last.has(poses[end])
    prove poses == poses[..end] + [poses[end]]
  }

  all
}

fn makes(pieces: [List<Cell>], poses: [Pose], shape: [Cell]) -> Bool {
  claim result == any target: Answer {
    target.poses == poses
      and are_posed(pieces, poses, target.laid)
      and are_congruent(shape, target.shape)
  }

  Answer.of(pieces, poses) is some(built) and is_same_shape(shape, built.shape)
}
