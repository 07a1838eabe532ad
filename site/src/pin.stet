// The mirror lines that a player can pin: those that cross the board.
import ./grid { Cell, board_size, column_name }
import ./mirror { Mirror, Slant }
import ./point { Point }

pub const board_middle = Point { x: F64(board_size - 1) / 2.0, y: F64(board_size - 1) / 2.0 }

pub type Pin = Mirror where crosses_board(it)

// The offsets of the first and last lines of a slant that cross the board.
pub fn offsets_on_board(slant: Slant) -> (Int, Int) {
  last = board_size - 1
  if slant is :falling { (-last, last) } else { (0, 2 * last) }
}

pub fn crosses_board(mirror: Mirror) -> Bool {
  (low, high) = offsets_on_board(mirror.slant)
  low <= mirror.offset <= high
}

// The next line over, unless the step runs along the line or off the board.
pub fn slid(line: Pin, step: Cell) -> Pin {
  Pin.of(Mirror { ..line, offset: line.offset + line.slant.measure(step).clamp(-1, 1) }) else line
}

// Turns clockwise by eighths of a turn.
pub fn turned(slant: Slant, eighths: Int) -> Slant {
  clockwise: [Slant; 4] = [:upright, :rising, :level, :falling]
  from = clockwise.find(slant) else panic("every slant is listed")
  clockwise[(from + eighths).floor_mod(4)]
}

pub fn nearest_line(slant: Slant, point: Point) -> Pin {
  (low, high) = offsets_on_board(slant)
  Mirror { slant, offset: measure_at(slant, point).round().to_int_clamped(low, high) }
}

// The place on a line that's nearest to a point.
pub fn foot_on(line: Mirror, point: Point) -> Point {
  across = across(line.slant)
  miss = F64(line.offset) - measure_at(line.slant, point)
  point.toward(across, miss / F64(across.x.pow(2) + across.y.pow(2)))
}

// Where a line's two heads are drawn, just inside the board's rim.
pub fn heads(line: Pin) -> List<Point> {
  middle = foot_on(line, board_middle)
  across = across(line.slant)
  along = Cell { x: -across.y.clamp(-1, 1), y: across.x.clamp(-1, 1) }
  short_by = if line.slant is :rising | :falling { (middle.x - board_middle.x).abs() } else { 0.0 }
  reach = board_middle.x + 0.35 - short_by
  [middle.toward(along, -reach), middle.toward(along, reach)]
}

// How much the slant's measure grows with a step to the right, and with a step down.
fn across(slant: Slant) -> Cell {
  Cell { x: slant.measure(Cell { x: 1, y: 0 }), y: slant.measure(Cell { x: 0, y: 1 }) }
}

fn measure_at(slant: Slant, point: Point) -> F64 {
  F64(across(slant).x) * point.x + F64(across(slant).y) * point.y
}

// For a screen reader.
pub fn in_words(line: Pin) -> Text {
  (before, after) = (line.offset / 2, (line.offset + 1) / 2)
  last = board_size - 1
  match line.slant {
    :upright if before == after => "Upright, through column {column_name(before)}"
    :upright => "Upright, between columns {column_name(before)} and {column_name(after)}"
    :level if before == after => "Level, through row {before + 1}"
    :level => "Level, between rows {before + 1} and {after + 1}"
    :rising => {
      (low, high) = (max(line.offset - last, 0), min(line.offset, last))
      "Rising, from {Cell { x: low, y: high }.name()} to {Cell { x: high, y: low }.name()}"
    }
    :falling => {
      start = Cell { x: max(line.offset, 0), y: max(-line.offset, 0) }
      "Falling, from {start.name()} to {Cell { x: last - start.y, y: last - start.x }.name()}"
    }
  }
}
