// The squares of the grid.
import json { Json }

// As on the screen, x grows to the right and y grows downward.
pub data Cell { x: Int, y: Int }
Cell is Json

pub const origin = Cell { x: 0, y: 0 }

pub fn Cell.plus(self, step: Cell) -> Cell { Cell { x: @x + step.x, y: @y + step.y } }

pub fn Cell.minus(self, step: Cell) -> Cell { Cell { x: @x - step.x, y: @y - step.y } }

pub fn Cell.shares_edge(self, other: Cell) -> Bool {
  // Squares that meet only at a corner don't count.
  claim if @x != other.x and @y != other.y { not result }

  (@x - other.x).abs() + (@y - other.y).abs() == 1
}

// One square each way, clockwise from the right.
pub const steps = [
  Cell { x: 1, y: 0 },
  Cell { x: 0, y: 1 },
  Cell { x: -1, y: 0 },
  Cell { x: 0, y: -1 },
]

// The empty squares that share an edge with a shape.
pub fn border(cells: [Cell]) -> List<Cell> {
  beside = cells.flat_map(cell => steps.map(step => cell.plus(step)))
  Set.of(beside).keys().filter(cell => not cells.has(cell))
}

pub data Bounds { corner: Cell, width: Int, height: Int }

// The smallest box that holds the squares, with its top left corner.
pub fn bounds(cells: [Cell]) -> Bounds {
  (xs, ys) = (cells.map(cell => cell.x), cells.map(cell => cell.y))
  corner = Cell { x: xs.min() else 0, y: ys.min() else 0 }
  (right, bottom) = (xs.max() else -1, ys.max() else -1)
  Bounds { corner, width: right - corner.x + 1, height: bottom - corner.y + 1 }
}

// Reads a drawing such as "##./.##", where # is a square and a slash begins the next row.
pub fn drawn(drawing: Str) -> List<Cell> {
  var cells = List<Cell>()
  for y, row in drawing.split('/').list() {
    for x, mark in row.bytes {
      if mark == '#' { cells.push(Cell { x, y }) }
    }
  }

  cells
}

pub fn drawing_of(cells: [Cell]) -> Text {
  box = bounds(cells)
  var drawing = ""
  for y in 0..box.height {
    if y > 0 { drawing.push('/') }
    for x in 0..box.width {
      drawing.push(if cells.has(box.corner.plus(Cell { x, y })) { '#' } else { '.' })
    }
  }

  drawing
}

expect drawing_of(drawn("..../.##./..##")) == "##./.##"
expect drawing_of(border(drawn("##"))) == ".##./#..#/.##."
expect drawn(".#/#") == [Cell { x: 1, y: 0 }, Cell { x: 0, y: 1 }]
