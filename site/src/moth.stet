// Stand any answer up on its mirror line and it has two wings. This works out the rest of the moth.
import math { tau }
import ./grid { Cell }
import ./mirror { Slant, most_promising }
import ./point { Point }

pub table Coloring | title: Str | hue: Int | accent: Int {
  amber            | "Amber"    | 36       | 8
  rosy             | "Rosy"     | 338      | 48
  jade             | "Jade"     | 158      | 62
  azure            | "Azure"    | 208      | 172
  violet           | "Violet"   | 266      | 325
  scarlet          | "Scarlet"  | 6        | 42
  indigo           | "Indigo"   | 232      | 32
}

const kinds: List<Text> = [
  "Emperor", "Hawk", "Tiger", "Ermine", "Hook-tip", "Underwing", "Swift", "Footman", "Plume",
  "Burnet", "Thorn", "Lappet", "Tussock", "Brocade", "Gem", "Herald", "Wave",
]

// Lengths are in squares. Points are measured from the moth's middle, once it's upright.
pub data Moth {
  name: Text,
  coloring: Coloring,
  // Turning the shape clockwise by this many degrees, about `middle`, stands it upright.
  angle: Int,
  middle: Point,
  // The longer of its width and its height.
  span: F64,
  // The middles of the squares in its right wing.
  wing: List<Point>,
  head: F64,
  tail: F64,
}

table upright_angle(slant: Slant) -> Int {
  :upright => 0
  :level   => 90
  :rising  => 135
  :falling => 45
}

pub fn Moth.new(shape: [Cell]) -> Moth {
  angle = wings_up_angle(shape)
  middle = middle_of(shape, angle)
  points = upright(shape, angle)
  square_height = if angle % 90 == 0 { 1.0 } else { 2.0.sqrt() }
  reach = points.map(point => max(point.x.abs(), point.y.abs())).max() else 0.0
  (head, tail) = body_of(points, square_height)

  // This sum is the same however the shape lies, so everyone who finds an answer gets one species.
  genes = shape.sum(a => shape.sum(b => a.squared_distance(b).pow(2)))
  coloring = Coloring.all[genes % Coloring.all.size]
  name = "{coloring.title} {kinds[genes % kinds.size]}"

  wing = points.filter(point => point.x > 0.1)
  Moth { name, coloring, angle, middle, span: 2.0 * reach + square_height, wing, head, tail }
}

// Of the two ways up, a moth looks best with its wider part on top.
fn wings_up_angle(shape: [Cell]) -> Int {
  angle = upright_angle(most_promising(shape).slant)
  droop = upright(shape, angle).sum(point => point.x * point.x * point.y)
  if droop > 0.001 { angle - 180 } else { angle }
}

fn upright(shape: [Cell], angle: Int) -> List<Point> {
  middle = middle_of(shape, angle)
  shape.map(cell => rotated(Point.of(cell).minus(middle), angle))
}

fn middle_of(shape: [Cell], angle: Int) -> Point {
  points = shape.map(cell => rotated(Point.of(cell), angle))
  (xs, ys) = (points.map(point => point.x), points.map(point => point.y))
  rotated(Point { x: midway(xs), y: midway(ys) }, -angle)
}

fn midway(numbers: [F64]) -> F64 { ((numbers.min() else 0.0) + (numbers.max() else 0.0)) / 2.0 }

fn rotated(point: Point, degrees: Int) -> Point {
  radians = F64(degrees) * tau / 360.0
  (sin, cos) = (radians.sin(), radians.cos())
  Point { x: point.x * cos - point.y * sin, y: point.x * sin + point.y * cos }
}

// The body runs down the mirror line from the top, and stops short of any hole so as not to hide
// it.
fn body_of(points: [Point], square_height: F64) -> (F64, F64) {
  heights = points.filter(point => point.x.abs() < 0.6).map(point => point.y).sorted()
  top = heights.first() else 0.0
  var bottom = top
  for height in heights {
    if height - bottom < square_height + 0.1 and height - top < 2.1 { bottom = height }
  }

  (top - 0.75, bottom + 0.45)
}

// The squares that get eyespots: the wing's upper tip, and its lower one.
pub fn Moth.eyespots(self) -> List<Point> {
  [-0.6, 1.3].filter_map(lean => @wing.max_by(point => point.x + lean * point.y))
}
