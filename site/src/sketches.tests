import ./grid { Cell, drawn }

// Reads pieces from a sketch such as "aab/.bb", where each piece has a letter from a to d.
pub fn sketched(sketch: Str) -> List<List<Cell>> {
  letters = ["a", "b", "c", "d"].filter(letter => sketch.contains(letter))
  letters.map(letter => drawn(sketch.replace(letter, "#")))
}
