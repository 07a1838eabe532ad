// A part of the grid on which the solver can quickly put squares down and take them up again.
import ./grid { Cell }
import ./mirror { Mirror }

pub type Patch {
  corner: Cell,
  side: Int,
  is_filled: List<Bool>,
  pub readonly cells: List<Cell> = [],
}

pub fn Patch.new(middle: Cell, radius: Int) -> Patch {
  side = 2 * radius + 1
  corner = middle.minus(Cell { x: radius, y: radius })
  Patch { corner, side, is_filled: List.filled(side * side, false) }
}

fn Patch.slot(self, cell: Cell) -> Int { (cell.y - @corner.y) * @side + cell.x - @corner.x }

pub fn Patch.has_room(self, cells: [Cell], at: Cell) -> Bool {
  not cells.any(cell => @is_filled[@slot(cell.plus(at))])
}

pub fn Patch.add(edit self, cells: [Cell], at: Cell) {
  for cell in cells {
    moved = cell.plus(at)
    @is_filled[@slot(moved)] = true
    @cells.push(moved)
  }
}

pub fn Patch.remove_last(edit self, count: Int) {
  for _ in 0..count {
    cell = @cells.pop() else panic("more squares were removed than added")
    @is_filled[@slot(cell)] = false
  }
}

// How many twins are missing, and where the first one belongs. It stops counting once past `limit`.
pub fn Patch.missing_twins(self, mirror: Mirror, limit: Int) -> (Int, Cell?) {
  var count = 0
  var first: Cell? = none
  for cell in @cells {
    twin = mirror.twin(cell)
    if @is_filled[@slot(twin)] { continue }
    if count == 0 { first = twin }
    count += 1
    if count > limit { break }
  }

  (count, first)
}
