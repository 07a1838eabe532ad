import random { Rng }
import ./catalog { puzzles }
import ./grid { origin, steps }
import ./joins { largest_group }
import ./mirror { Mirror }
import ./pose { facings, is_same_shape }
import ./search { mismatched_pieces, sift }
import ./sketch { drawing_of, sketch_of }
import ./verdict { squares_of }

test "no two pieces touch at the start" {
  for puzzle in puzzles { expect largest_group(scattered(puzzle).laid()).size == 1 }
}

test "every head start joins just the pieces that it says, and all of them make the answer" {
  var rng = random.new(1)
  wild = List.filled_by(300, _ => sift(mismatched_pieces([6, 6, 5], edit rng), 3))
  for puzzle in puzzles + wild.filter_map(kept => kept) {
    for answer in puzzle.answers {
      for count in 1..=puzzle.pieces.size {
        start = HeadStart(answer, count)
        layout = start.layout(puzzle)
        expect start.is_intact(layout) and largest_group(layout.laid()).size == count
        expect is_same_shape(squares_of(layout.laid()), answer.shape)
          == (count == puzzle.pieces.size)
      }
    }
  }
}

fn any_way(edit rng: Rng) -> Pose { Pose { facing: facings[rng.below(8)], at: origin } }

// No answer sprawls farther than a staircase and its reflection, so this cuts one of those up.
fn sprawling_puzzle(sizes: [Int], edit rng: Rng) -> Puzzle? {
  var stairs: List<Cell> = [origin]
  for last in 0..sizes.sum() / 2 { stairs.push(stairs[last].plus(steps[rng.below(2)])) }

  mirror = Mirror { slant: if rng.below(2) == 0 { :upright } else { :rising }, offset: 0 }
  path = any_way(edit rng).lay(stairs.reversed() + stairs[1..].map(cell => mirror.twin(cell)))
  var laid = List<List<Cell>>()
  for index in 0..sizes.size {
    laid.push(path[sizes[..index].sum()..sizes[..index + 1].sum()])
  }

  rng.shuffle(edit laid)
  drawings = laid.map(piece => drawing_of(any_way(edit rng).lay(piece)))
  Puzzle.from_line("{drawings.join(" ")}: {sketch_of(laid)}")
}

test "however an answer sprawls, a head start lies as it should and the rest touch nothing" {
  set_time_limit(5m)
  var rng = random.new(1), tried = 0
  sizes = each([6, 6, 5][..], [6, 6, 6, 5][..])
  while tried < 150 {
    puzzle = sprawling_puzzle(sizes, edit rng) else continue
    tried += 1
    for count in 1..=sizes.size {
      start = HeadStart(puzzle.answers[0], count)
      layout = start.layout(puzzle)
      expect start.is_intact(layout)
      for index in 0..sizes.size {
        expect group_of(index, layout.laid()).size == if start.shown.has(index) { count } else { 1 }
      }
    }
  }
}
