// Traces the edge of a shape, and of each of its holes, as an SVG path.
import ./grid { Cell, steps }
import ./point { Point }

// One side of a square, walked in the direction `steps[heading]` with the square on the right.
type Side { cell: Cell, heading: Int }

fn Side.ahead(self) -> Cell { steps[@heading] }

fn Side.outward(self) -> Cell { steps[(@heading + 3) % 4] }

fn Side.next(self, cells: [Cell]) -> Side {
  in_front = @cell.plus(@ahead())
  round_the_bend = in_front.plus(@outward())
  if not cells.has(in_front) { return Side { cell: @cell, heading: (@heading + 1) % 4 } }
  if not cells.has(round_the_bend) { return Side { cell: in_front, heading: @heading } }
  Side { cell: round_the_bend, heading: (@heading + 3) % 4 }
}

// The path runs `inset` inside the true edge, and its corners are rounded by `radius`.
pub fn outline(cells: [Cell], inset: F64 = 0.04, radius: F64 = 0.16) -> Text {
  var walked = Set<Side>(), path = ""
  for cell in cells {
    for heading in 0..4 {
      var side = Side { cell, heading }
      if cells.has(cell.plus(side.outward())) { continue }
      var corners = List<Text>()
      while walked.add(side) {
        next = side.next(cells)
        if next.heading != side.heading { corners.push(corner(side, next, inset, radius)) }
        side = next
      }

      if not corners.is_empty() { path.add("M{corners.join("L")}Z") }
    }
  }

  path
}

fn corner(from: Side, to: Side, inset: F64, radius: F64) -> Text {
  on_edge = Point.of(from.cell).toward(from.ahead(), 0.5).toward(from.outward(), 0.5)
  tip = on_edge.toward(from.outward(), -inset).toward(to.outward(), -inset)
  if radius == 0.0 { return tip.text() }
  (start, end) = (tip.toward(from.ahead(), -radius), tip.toward(to.ahead(), radius))
  "{start.text()}Q{tip.text()} {end.text()}"
}

// The short lines between a shape's squares, which make them easy to count.
pub fn creases(cells: [Cell]) -> Text {
  var path = ""
  for cell in cells {
    for (across, along) in [(steps[0], steps[1]), (steps[1], steps[0])] {
      if not cells.has(cell.plus(across)) { continue }
      middle = Point.of(cell).toward(across, 0.5)
      path.add("M{middle.toward(along, -0.3).text()}L{middle.toward(along, 0.3).text()}")
    }
  }

  path
}
