// A place that needn't be on the grid, measured in squares. A cell's middle is at whole numbers.
import ./grid { Cell }

pub data Point { x: F64, y: F64 }

pub fn Point.of(cell: Cell) -> Point { Point { x: F64(cell.x), y: F64(cell.y) } }

pub fn Point.plus(self, other: Point) -> Point { Point { x: @x + other.x, y: @y + other.y } }

pub fn Point.minus(self, other: Point) -> Point { Point { x: @x - other.x, y: @y - other.y } }

pub fn Point.length(self) -> F64 { (@x * @x + @y * @y).sqrt() }

pub fn Point.toward(self, step: Cell, distance: F64) -> Point {
  Point { x: @x + F64(step.x) * distance, y: @y + F64(step.y) * distance }
}

pub fn Point.is_in(self, cell: Cell) -> Bool {
  max((@x - F64(cell.x)).abs(), (@y - F64(cell.y)).abs()) <= 0.5
}

// As it's written in an SVG path.
pub fn Point.text(self) -> Text { "{@x.to_fixed(2)},{@y.to_fixed(2)}" }
