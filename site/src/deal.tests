import random
import ./catalog { puzzles }
import ./joins { largest_group }
import ./pose { is_same_shape }
import ./search { mismatched_pieces, sift }
import ./verdict { merged }

test "no two pieces touch at the start" {
  for puzzle in puzzles { expect largest_group(scattered(puzzle).laid()).size == 1 }
}

test "every head start joins just the pieces that it says, and all of them make the answer" {
  var rng = random.new(1)
  wild = List.filled_by(300, _ => sift(mismatched_pieces([6, 6, 5], edit rng), 3))
  for puzzle in puzzles + wild.filter_map(kept => kept) {
    for answer in puzzle.answers {
      for count in 2..=puzzle.pieces.size {
        start = HeadStart(answer, count)
        layout = start.layout(puzzle)
        expect start.is_intact(layout) and largest_group(layout.laid()).size == count
        expect is_same_shape(merged(layout.laid()), answer.shape) == (count == puzzle.pieces.size)
      }
    }
  }
}
