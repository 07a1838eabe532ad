// The answers that the player has found for one puzzle, oldest first.
import ./grid { Cell }
import ./pose { are_congruent, are_unlike, is_same_shape }

// None is a moved, turned or mirrored version of an earlier one.
pub type Discoveries { pub readonly shapes: List<List<Cell>> }
  claim are_unlike(@shapes)

pub fn Discoveries.new() -> Discoveries { Discoveries { shapes: [] } }

pub fn Discoveries.has(self, shape: [Cell]) -> Bool {
  claim result == any known in @shapes { are_congruent(known, shape) }

  @shapes.any(known => is_same_shape(known, shape))
}

// Returns whether the shape is new.
pub fn Discoveries.add(edit self, shape: [Cell]) -> ignorable Bool {
  claim result == every known in old @shapes { not are_congruent(known, shape) }
  claim if result { @shapes == old @shapes + [shape] } else { identical(self, old self) }

  if @has(shape) { return false }
  @shapes.push(shape)
  true
}
