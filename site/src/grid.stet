// The squares of the grid.
import json { Json }

// The board that pieces are pushed around on is this many squares each way.
pub const board_size = 14

// A piece this long can't reach into two corners of that size, so one is always free for a fourth.
pub const longest_piece = 5

// As on the screen, x grows to the right and y grows downward.
pub data Cell { x: Int, y: Int }
Cell is Json

pub const origin = Cell { x: 0, y: 0 }

pub const board_squares: List<Cell> =
  List.filled_by(board_size * board_size, i => Cell { x: i % board_size, y: i / board_size })

pub fn Cell.plus(self, step: Cell) -> Cell { Cell { x: @x + step.x, y: @y + step.y } }

pub fn Cell.minus(self, step: Cell) -> Cell { Cell { x: @x - step.x, y: @y - step.y } }

pub fn Cell.squared_distance(self, other: Cell) -> Int {
  (@x - other.x).pow(2) + (@y - other.y).pow(2)
}

// For a screen reader, columns have letters and rows have numbers.
pub fn Cell.name(self) -> Text { "{column_name(@x)}{@y + 1}" }

pub fn column_name(x: Int) -> Text { "{Char(u8('A' + x))}" }

pub spec fn are_neighbors(a: Cell, b: Cell) -> Bool { (a.x - b.x).abs() + (a.y - b.y).abs() == 1 }

pub fn Cell.shares_edge(self, other: Cell) -> Bool {
  // Squares that meet only at a corner don't count.
  claim if @x != other.x and @y != other.y { not result }

  (@x - other.x).abs() + (@y - other.y).abs() == 1
}

// One square each way, clockwise from the right.
pub const steps = [
  Cell { x: 1, y: 0 },
  Cell { x: 0, y: 1 },
  Cell { x: -1, y: 0 },
  Cell { x: 0, y: -1 },
]

// The empty squares that share an edge with a shape.
pub fn border(cells: [Cell]) -> List<Cell> {
  claim every spot in result { not cells.has(spot) }
  claim every spot: Cell {
    every cell in cells {
      if are_neighbors(cell, spot) { cells.has(spot) or result.has(spot) }
    }
  }

  beside = cells.flat_map(cell => steps.map(step => cell.plus(step)))
  Set.of(beside).keys().filter(cell => not cells.has(cell))
}

pub data Bounds { corner: Cell, width: Int, height: Int }

// The smallest box that holds the squares, with its top left corner.
pub fn bounds(cells: [Cell]) -> Bounds {
  (xs, ys) = (cells.map(cell => cell.x), cells.map(cell => cell.y))
  corner = Cell { x: xs.min() else 0, y: ys.min() else 0 }
  (right, bottom) = (xs.max() else -1, ys.max() else -1)
  Bounds { corner, width: right - corner.x + 1, height: bottom - corner.y + 1 }
}

pub fn fits_within(shape: [Cell], side: Int) -> Bool {
  box = bounds(shape)
  box.width <= side and box.height <= side
}

// Moves a piece so that the square it turns about is the one nearest its middle.
pub fn centered(piece: [Cell]) -> List<Cell> {
  pivot = piece.min_by(cell => piece.sum(other => cell.squared_distance(other))) else origin
  piece.map(cell => cell.minus(pivot))
}
