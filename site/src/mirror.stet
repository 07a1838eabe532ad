// Mirror symmetry, judged on a bare list of squares. Such a list has no seams, and its holes are
// just the squares that it lacks, so they have to be symmetric too.
import json { Json }
import ./grid { Cell }

// A mirror takes squares to squares only if it runs in one of these directions.
pub type Slant = upright | level | rising | falling
Slant is Json

// The line on which `slant.measure` is `offset`, for the middles of the squares.
pub data Mirror { slant: Slant, offset: Int }
Mirror is Json

// Upright and level lines count in half squares, since they can also run between two squares.
pub fn Slant.measure(self, cell: Cell) -> Int {
  match self {
    :upright => 2 * cell.x
    :level => 2 * cell.y
    :rising => cell.x + cell.y
    :falling => cell.x - cell.y
  }
}

// Twins lie straight across the line from each other, and equally far from it.
pub spec fn are_twins(mirror: Mirror, a: Cell, b: Cell) -> Bool {
  match mirror.slant {
    :upright => a.y == b.y and a.x + b.x == mirror.offset
    :level => a.x == b.x and a.y + b.y == mirror.offset
    :rising => a.x - a.y == b.x - b.y and (a.x + a.y) + (b.x + b.y) == 2 * mirror.offset
    :falling => a.x + a.y == b.x + b.y and (a.x - a.y) + (b.x - b.y) == 2 * mirror.offset
  }
}

pub spec fn has_twin(mirror: Mirror, cell: Cell, cells: [Cell]) -> Bool {
  any other in cells { are_twins(mirror, cell, other) }
}

pub spec fn twinless_count(mirror: Mirror, cells: [Cell]) -> Int {
  cells.count(cell => not has_twin(mirror, cell, cells))
}

pub spec fn is_symmetric_about(mirror: Mirror, cells: [Cell]) -> Bool {
  every cell in cells { has_twin(mirror, cell, cells) }
}

// No two squares have the same twin.
pub proof fn twins_need_room(mirror: Mirror, cells: [Cell], twins: [Cell]) {
  require cells.all_distinct(cell => cell), every cell in cells { has_twin(mirror, cell, twins) }
  claim cells.size <= twins.size

  pigeonhole(
    cells,
    cell => twins.first_where(twin => are_twins(mirror, cell, twin)) else cell,
    twins,
  )
}

pub fn Mirror.twin(self, cell: Cell) -> Cell {
  claim every other: Cell { are_twins(self, cell, other) == (other == result) }

  match @slant {
    :upright => Cell { x: @offset - cell.x, y: cell.y }
    :level => Cell { x: cell.x, y: @offset - cell.y }
    :rising => Cell { x: @offset - cell.y, y: @offset - cell.x }
    :falling => Cell { x: cell.y + @offset, y: cell.x - @offset }
  }
}

// The squares that lack a twin. One that the line cuts in half is its own twin.
pub fn Mirror.unpaired(self, cells: [Cell]) -> List<Cell> {
  claim result == cells.filter(cell => not has_twin(self, cell, cells))
  claim result.size == twinless_count(self, cells)

  cells.filter(cell => not cells.has(@twin(cell)))
}

// The line that leaves the fewest squares without a twin.
pub fn most_promising(cells: [Cell]) -> Mirror {
  claim every other: Mirror {
    twinless_count(result, cells) <= twinless_count(other, cells)
  }

  straight = better(cells, best_along(:upright, cells), best_along(:level, cells))
  diagonal = better(cells, best_along(:rising, cells), best_along(:falling, cells))
  better(cells, straight, diagonal)
}

// A line across which every square has a twin, if there is one.
pub fn line_of_symmetry(cells: [Cell]) -> Mirror? {
  claim if result is some(mirror) { is_symmetric_about(mirror, cells) }
  claim if result is none {
    every mirror: Mirror { not is_symmetric_about(mirror, cells) }
  }

  best = most_promising(cells)
  if best.unpaired(cells).is_empty() { best } else { none }
}

fn better(cells: [Cell], first: Mirror, second: Mirror) -> Mirror {
  claim twinless_count(result, cells) <= twinless_count(first, cells)
  claim twinless_count(result, cells) <= twinless_count(second, cells)

  if second.unpaired(cells).size < first.unpaired(cells).size { second } else { first }
}

// A line with all the squares on one side pairs none, so only those that cross the shape are tried.
fn best_along(slant: Slant, cells: [Cell]) -> Mirror {
  claim every other: Mirror {
    if other.slant == slant {
      twinless_count(result, cells) <= twinless_count(other, cells)
    }
  }

  measures = cells.map(cell => slant.measure(cell))
  (low, high) = (measures.min() else 0, measures.max() else 0)
  var best = Mirror { slant, offset: low }
  for offset in low..=high {
    invariant every other: Mirror {
      if other.slant == slant and low <= other.offset < offset {
        twinless_count(best, cells) <= twinless_count(other, cells)
      }
    }

    best = better(cells, best, Mirror { slant, offset })
  }

  best
}
