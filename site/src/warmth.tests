import random { Rng }
import ./brute_force { can_reach, ways_to_join }
import ./catalog { puzzles }
import ./grid { board_squares, border, bounds, origin }
import ./layout { is_on_board }
import ./pose { pose_onto, unmoved }
import ./puzzle { Puzzle }
import ./search { mismatched_pieces, sift }
import ./verdict { squares_of }

// The joined pieces are turned at random and pushed into a corner, where there's seldom room to
// finish. The others go as far off as they can, and touch nothing.
fn layout_with(puzzle: Puzzle, joined: Map<Int, List<Cell>>, edit rng: Rng) -> Layout {
  turn = Pose { facing: facings[rng.below(8)], at: origin }
  placing = turn.moved(origin.minus(bounds(turn.lay(squares_of(joined.values()))).corner))
  var taken = placing.lay(squares_of(joined.values())), poses = List<Pose>()
  for index, piece in puzzle.pieces {
    if joined.get(index) is some(cells) {
      poses.push(pose_onto(piece, placing.lay(cells)) else panic("it's the same piece"))
      continue
    }

    near = taken + border(taken)
    spot = board_squares.last_where(at => {
      piece.all(cell => is_on_board(cell.plus(at)) and not near.has(cell.plus(at)))
    })

    poses.push(unmoved.moved(spot else panic("the board has room")))
    taken.extend(poses[index].lay(piece))
  }

  Layout(puzzle.pieces, poses)
}

// Tries it with each set of answers found, and returns whether any answer can be reached.
fn expect_as_brute_force(puzzle: Puzzle, joined: Map<Int, List<Cell>>, edit rng: Rng) -> Bool {
  layout = layout_with(puzzle, joined, edit rng)
  loose = List.filled_by(puzzle.pieces.size, i => i).filter(i => not joined.has(i))
  shapes = puzzle.answers.map(answer => answer.shape)
  reaches = can_reach(squares_of(joined.values()), loose.map(i => puzzle.pieces[i]), shapes)
  is_any = reaches.has(true)
  for mask in 0..if is_any { 2.pow(shapes.size) } else { 1 } {
    var found = Discoveries(), expected = if is_any { Warmth.already_found } else { Warmth.cold }
    for i, shape in shapes {
      if mask / 2.pow(i) % 2 == 1 { found.add(shape) } else if reaches[i] { expected = :warm }
    }

    reply = reply_for(layout, puzzle.answers, found) else panic("it can be asked")
    expect reply.warmth == expected and reply.group.sorted() == joined.keys().sorted()
  }

  is_any
}

fn try_every_pair(puzzle: Puzzle, edit rng: Rng) {
  var warm_count = 0
  for (first, second) in [(0, 1), (0, 2), (1, 2)] {
    for laid in ways_to_join(puzzle.pieces[first], puzzle.pieces[second]) {
      var joined = Map<Int, List<Cell>>()
      joined[first] = puzzle.pieces[first]
      joined[second] = laid
      if expect_as_brute_force(puzzle, joined, edit rng) { warm_count += 1 }
    }
  }

  expect warm_count >= 2
}

test "every join of two pieces out of three gets the reply that brute force gives" {
  set_time_limit(5m)
  var rng = random.new(1)
  try_every_pair(puzzles[each(0..18)], edit rng)
}

test "so does every such join in a wild puzzle" {
  set_time_limit(5m)
  var rng = random.new(each(0..4))
  loop {
    puzzle = sift(mismatched_pieces([6, 6, 5], edit rng), 3) else continue
    try_every_pair(puzzle, edit rng)
    return
  }
}

test "so do two or three pieces out of four, as they lie in an answer or with one moved" {
  set_time_limit(5m)
  var rng = random.new(1)
  puzzle = puzzles[each(18..24)]
  for answer in puzzle.answers {
    for mask in 0..16 {
      group = [0, 1, 2, 3].filter(i => mask / 2.pow(i) % 2 == 1)
      is_one_group = largest_group(group.map(i => answer.laid[i])).size == group.size
      if group.size is not 2..=3 or not is_one_group { continue }
      var joined = Map.of(group, i => (i, copy answer.laid[i]))
      expect expect_as_brute_force(puzzle, joined, edit rng)

      rest = group[1..].map(i => answer.laid[i])
      if largest_group(rest).size < rest.size { continue }
      ways = ways_to_join(squares_of(rest), puzzle.pieces[group[0]])
      joined[group[0]] = ways[rng.below(ways.size)]
      _ = expect_as_brute_force(puzzle, joined, edit rng)
    }
  }
}
