// A part of the grid on which the solver can quickly put squares down and take them up again.
import ./grid { Cell }
import ./mirror { Mirror, are_twins, is_symmetric_about, twinless_count }

// `is_filled` is only a quick way to ask what `cells` has.
pub type Patch {
  corner: Cell,
  side: Int,
  is_filled: List<Bool>,
  pub readonly cells: List<Cell> = [],
}
  claim @cells.all_distinct(cell => cell)
  claim every cell: Cell {
    slot = slot_of(@corner, @side, cell)
    if 0 <= cell.x - @corner.x < @side and 0 <= slot < @is_filled.size {
      @is_filled[slot] == @cells.has(cell)
    }
  }

spec fn slot_of(corner: Cell, side: Int, cell: Cell) -> Int {
  (cell.y - corner.y) * side + cell.x - corner.x
}

pub spec fn is_shifted(from: Cell, step: Cell, to: Cell) -> Bool {
  to.x == from.x + step.x and to.y == from.y + step.y
}

pub spec fn would_miss(cells: [Cell], at: Cell, placed: [Cell]) -> Bool {
  every cell in cells {
    every other in placed { not is_shifted(cell, at, other) }
  }
}

pub fn Patch.new(middle: Cell, radius: Int) -> Patch {
  claim result.cells.is_empty()

  side = 2 * radius + 1
  corner = middle.minus(Cell { x: radius, y: radius })
  Patch { corner, side, is_filled: List.filled(side * side, false) }
}

fn Patch.slot(self, cell: Cell) -> Int {
  // Past the end of a row, a square would be taken for one in the next.
  require 0 <= cell.x - @corner.x < @side
  claim result == slot_of(@corner, @side, cell)
  claim every other: Cell {
    if 0 <= other.x - @corner.x < @side and slot_of(@corner, @side, other) == result {
      other == cell
    }
  }

  (cell.y - @corner.y) * @side + cell.x - @corner.x
}

pub fn Patch.has_room(self, cells: [Cell], at: Cell) -> Bool {
  claim result == would_miss(cells, at, @cells)

  not cells.any(cell => @is_filled[@slot(cell.plus(at))])
}

pub fn Patch.add(edit self, cells: [Cell], at: Cell) {
  proved require cells.all_distinct(cell => cell) and would_miss(cells, at, @cells)
  claim @cells.size == old @cells.size + cells.size and (old @cells).is_prefix_of(@cells)
  claim every i in 0..cells.size { is_shifted(cells[i], at, @cells[old @cells.size + i]) }

  for cell in cells {
    moved = cell.plus(at)
    @is_filled[@slot(moved)] = true
    @cells.push(moved)
  }
}

pub fn Patch.remove_last(edit self, count: Size) {
  claim count <= old @cells.size and @cells == (old @cells)[..old @cells.size - count]

  for _ in 0..count {
    slot = @slot(@cells.last() else panic("more squares were removed than added"))
    @is_filled[slot] = false
    _ = @cells.pop()
  }
}

// How many twins are missing, and where the first one belongs. It stops counting once past `limit`.
pub fn Patch.missing_twins(self, mirror: Mirror, limit: Int) -> (Int, Cell?) {
  claim result.0 <= twinless_count(mirror, @cells)
  claim if result.1 is some(gap) {
    not @cells.has(gap) and any cell in @cells { are_twins(mirror, cell, gap) }
  }

  var count = 0
  var first: Cell? = none
  for cell in @cells {
    twin = mirror.twin(cell)
    if @is_filled[@slot(twin)] { continue }
    if count == 0 { first = twin }
    count += 1
    if count > limit { break }
  }

  (count, first)
}
