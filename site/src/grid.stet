// The squares of the grid, and the ways that a shape can lie on it.
import json { Json }

// As on the screen, x grows to the right and y grows downward.
pub data Cell { x: Int, y: Int }
Cell is Json

pub fn Cell.plus(self, step: Cell) -> Cell { Cell { x: @x + step.x, y: @y + step.y } }

pub fn Cell.minus(self, step: Cell) -> Cell { Cell { x: @x - step.x, y: @y - step.y } }

pub fn Cell.shares_edge(self, other: Cell) -> Bool {
  // Squares that meet only at a corner don't count.
  claim if @x != other.x and @y != other.y { not result }

  (@x - other.x).abs() + (@y - other.y).abs() == 1
}

// Reads a drawing such as "##./.##", where # is a square and a slash begins the next row.
pub fn drawn(drawing: Str) -> List<Cell> {
  var cells = List<Cell>()
  for y, row in drawing.split('/').list() {
    for x, mark in row.bytes {
      if mark == '#' { cells.push(Cell { x, y }) }
    }
  }

  cells
}

expect drawn(".#/#") == [Cell { x: 1, y: 0 }, Cell { x: 0, y: 1 }]
