import ./verdict { judge, merged }

test "a set that's kept has lopsided, mismatched pieces, and answers that use them all" {
  recipe = Recipe { sizes: [6, 6, 5], fewest_answers: 2, most_answers: 3 }
  var rng = random.new(7)
  var kept = 0
  for _ in 0..40 {
    puzzle = try_a_set(recipe, edit rng) else continue
    kept += 1
    pieces = puzzle.pieces
    expect pieces.map(piece => Int(piece.size)) == [6, 6, 5]
    expect pieces.all(piece => line_of_symmetry(piece) is none)
    expect not is_same_shape(pieces[0], pieces[1])
    expect puzzle.answers.size is 2..=3
    for answer in puzzle.answers {
      laid = List.filled_by(3, index => answer.poses[index].lay(pieces[index]))
      expect judge(laid) is :twins(_)
      expect Set.of(merged(laid)).size == 17
    }
  }

  expect 0 < kept < 40
}
