// Shapes as text, in which a dot is an empty square and a slash begins the next row. A drawing such
// as "##./.##" is one shape. A sketch such as "aab/.bb" has a letter for each of several pieces.
import ./grid { Cell, bounds }
import ./verdict { squares_of }

const letters = "abcd"

pub fn drawn(drawing: Str) -> List<Cell> { marked('#', drawing) }

pub fn sketched(sketch: Str) -> List<List<Cell>> {
  letters.bytes.map(letter => marked(letter, sketch)).filter(piece => not piece.is_empty())
}

fn marked(mark: u8, text: Str) -> List<Cell> {
  var cells = List<Cell>()
  for y, row in text.split('/').list() {
    for x, byte in row.bytes {
      if byte == mark { cells.push(Cell { x, y }) }
    }
  }

  cells
}

pub fn drawing_of(cells: [Cell]) -> Text { sketch_of([cells]).replace("a", "#") }

pub fn sketch_of(pieces: [List<Cell>]) -> Text {
  box = bounds(squares_of(pieces))
  var sketch = ""
  for y in 0..box.height {
    if y > 0 { sketch.push('/') }
    for x in 0..box.width {
      owner = pieces.find_where(piece => piece.has(box.corner.plus(Cell { x, y })))
      sketch.push(if owner is some(index) { letters[index] } else { '.' })
    }
  }

  sketch
}

expect drawn(".#/#") == [Cell { x: 1, y: 0 }, Cell { x: 0, y: 1 }]
expect drawing_of(drawn("..../.##./..##")) == "##./.##"
expect sketch_of(sketched("aab/.cb")) == "aab/.cb"
