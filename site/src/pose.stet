// The ways that a shape can lie on the grid, and when two shapes are really one.
import json { Json }
import ./grid { Cell, origin }

pub type Turns = Int where 0 <= it <= 3

// A shape gets its clockwise quarter turns first, and is then flipped from left to right.
pub data Facing { turns: Turns = 0, is_flipped: Bool = false }
Facing is Json

pub const facings = [
  Facing { turns: 0 },
  Facing { turns: 1 },
  Facing { turns: 2 },
  Facing { turns: 3 },
  Facing { turns: 0, is_flipped: true },
  Facing { turns: 1, is_flipped: true },
  Facing { turns: 2, is_flipped: true },
  Facing { turns: 3, is_flipped: true },
]

// Turns clockwise as it's seen, which for a flipped shape is backward.
pub fn Facing.turned(self, quarters: Int) -> Facing {
  turns = if @is_flipped { @turns - quarters } else { @turns + quarters }
  Facing { ..self, turns: turns.floor_mod(4) }
}

pub fn Facing.flipped(self) -> Facing { Facing { ..self, is_flipped: not @is_flipped } }

pub fn Facing.apply(self, cell: Cell) -> Cell {
  turned = match @turns {
    0 => cell
    1 => Cell { x: -cell.y, y: cell.x }
    2 => Cell { x: -cell.x, y: -cell.y }
    3 => Cell { x: cell.y, y: -cell.x }
  }

  if @is_flipped { Cell { x: -turned.x, y: turned.y } } else { turned }
}

// A shape turns and flips about its square (0, 0), which then lies on `at`.
pub data Pose { facing: Facing, at: Cell }
Pose is Json

pub const unmoved = Pose { facing: Facing {}, at: origin }

pub spec fn carries(pose: Pose, from: Cell, to: Cell) -> Bool {
  x = if pose.facing.is_flipped { pose.at.x - to.x } else { to.x - pose.at.x }
  y = to.y - pose.at.y
  match pose.facing.turns {
    0 => x == from.x and y == from.y
    1 => x == -from.y and y == from.x
    2 => x == -from.x and y == -from.y
    3 => x == from.y and y == -from.x
  }
}

// The pose takes each of the shape's squares to the one that has its place in `cells`.
pub spec fn lays(pose: Pose, shape: [Cell], cells: [Cell]) -> Bool {
  cells.size == shape.size and every i in 0..shape.size { carries(pose, shape[i], cells[i]) }
}

pub spec fn covers_exactly(pose: Pose, shape: [Cell], other: [Cell]) -> Bool {
  (every from in shape {
    any to in other { carries(pose, from, to) }
  })
    and (every to in other {
      any from in shape { carries(pose, from, to) }
    })
}

pub spec fn are_congruent(shape: [Cell], other: [Cell]) -> Bool {
  any pose: Pose { covers_exactly(pose, shape, other) }
}

// None is a moved, turned or mirrored version of an earlier one.
pub spec fn are_unlike(shapes: [List<Cell>]) -> Bool {
  every later in 0..shapes.size {
    every earlier in 0..later { not are_congruent(shapes[earlier], shapes[later]) }
  }
}

// The pose with this facing that puts a shape's square `from` on `to`.
pub fn Facing.pinning(self, from: Cell, to: Cell) -> Pose {
  claim every pose: Pose {
    (pose.facing == self and carries(pose, from, to)) == (pose == result)
  }

  Pose { facing: self, at: to.minus(@apply(from)) }
}

pub fn Pose.apply(self, cell: Cell) -> Cell {
  claim every to: Cell { carries(self, cell, to) == (to == result) }

  @facing.apply(cell).plus(@at)
}

pub fn Pose.lay(self, shape: [Cell]) -> List<Cell> {
  claim covers_exactly(self, shape, result) and lays(self, shape, result)

  shape.map(cell => @apply(cell))
}

pub fn Pose.moved(self, step: Cell) -> Pose { Pose { ..self, at: @at.plus(step) } }

fn Pose.matches(self, shape: [Cell], other: [Cell]) -> Bool {
  claim result == covers_exactly(self, shape, other)

  shape.all(from => other.has(@apply(from)))
    and other.all(to => shape.any(from => @apply(from) == to))
}

// A pose that makes one shape into the other, if there is one.
pub fn pose_onto(shape: [Cell], other: [Cell]) -> Pose? {
  claim if result is some(pose) { covers_exactly(pose, shape, other) }
  claim if result is none { not are_congruent(shape, other) }

  // The first square has to land somewhere, so there are only so many poses to try.
  first = shape.first() else return if other.is_empty() { unmoved } else { none }
  facing =
    try facings.first_where(way => other.any(to => way.pinning(first, to).matches(shape, other)))
  to = try other.first_where(cell => facing.pinning(first, cell).matches(shape, other))
  facing.pinning(first, to)
}

// Whether sliding, turning and flipping can make one shape into the other.
pub fn is_same_shape(shape: [Cell], other: [Cell]) -> Bool {
  claim result == are_congruent(shape, other)

  pose_onto(shape, other) is not none
}

pub fn any_alike(shapes: [List<Cell>]) -> Bool {
  claim result == not are_unlike(shapes)

  for later, shape in shapes {
    if shapes[..later].any(earlier => is_same_shape(earlier, shape)) { return true }
  }

  false
}
