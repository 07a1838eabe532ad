// A set of pieces, with all of its answers.
import ./answer { Answer, are_posed, is_listed, laid_answer_is_listed, lists_every_answer }
import ./grid { Cell, board_size, centered, fits_within, longest_piece }
import ./layout { Layout }
import ./mirror { Mirror, is_symmetric_about, line_of_symmetry }
import ./polyomino { can_be_piece, is_polyomino }
import ./pose { Pose, any_alike, are_congruent, are_unlike, is_same_shape, pose_onto }
import ./sketch { drawing_of, drawn, sketch_of, sketched }
import ./verdict { judge, squares_of }

pub const most_answers = 3

pub type Puzzle { pub readonly pieces: List<List<Cell>>, pub readonly answers: List<Answer> }
  claim 3 <= @pieces.size <= 4
  // The pieces are whole, lopsided and mismatched.
  claim every piece in @pieces {
    is_polyomino(piece) and every mirror: Mirror { not is_symmetric_about(mirror, piece) }
  }
  claim are_unlike(@pieces)
  claim 1 <= @answers.size <= 3
  // Each answer uses all of these pieces, and none is a turned or mirrored version of another.
  claim every answer in @answers { are_posed(@pieces, answer.poses, answer.laid) }
  claim are_unlike(@answers.map(answer => answer.shape))

pub fn Puzzle.of(take pieces: List<List<Cell>>, take answers: List<Answer>) -> Puzzle? {
  claim if result is some(puzzle) { puzzle.pieces == pieces and puzzle.answers == answers }

  if pieces.any(piece => not fits_within(piece, longest_piece)) { return none }
  if not pieces.all(piece => can_be_piece(piece)) { return none }
  if pieces.any(piece => line_of_symmetry(piece) is not none) or any_alike(pieces) { return none }
  if answers.any(answer => not fits_within(answer.shape, board_size)) { return none }
  if not answers.all(answer => answer.is_made_of(pieces)) { return none }
  if any_alike(answers.map(answer => answer.shape)) { return none }
  if pieces.size is 3..=4 and 1 <= answers.size <= most_answers {
    Puzzle { pieces, answers }
  } else {
    none
  }
}

// Progress is saved under this, so it follows the pieces and not their place in the catalog.
pub fn Puzzle.id(self) -> Text { @pieces.map(piece => drawing_of(piece)).join(" ") }

pub fn Puzzle.pieces_shared_with(self, others: [List<Cell>]) -> Int {
  @pieces.count(own => others.any(piece => is_same_shape(own, piece)))
}

pub fn Puzzle.has_all(self, others: [List<Cell>]) -> Bool {
  claim result == every piece in others {
    any own in @pieces { are_congruent(own, piece) }
  }

  others.all(piece => @pieces.any(own => is_same_shape(own, piece)))
}

pub fn Puzzle.answer_like(self, shape: [Cell]) -> Answer? {
  claim (result is not none) == is_listed(shape, @answers)
  claim if result is some(answer) { @answers.has(answer) and are_congruent(answer.shape, shape) }

  @answers.first_where(answer => is_same_shape(answer.shape, shape))
}

// However the player lays out a puzzle that was searched out, if the judge accepts it, it's listed.
pub proof fn no_discovery_is_unlisted(puzzle: Puzzle, layout: Layout) {
  require lists_every_answer(puzzle.pieces, puzzle.answers)
  require layout.pieces.map(piece => piece.shape) == puzzle.pieces
  claim if judge(layout.laid()) is :twins(_) {
    is_listed(squares_of(layout.laid()), puzzle.answers)
  } by {
    laid = layout.laid()
    laid_answer_is_listed(puzzle.pieces, puzzle.answers, layout.poses(), laid, squares_of(laid))
  }
}

// A drawing of each piece, a colon, and then a sketch of each answer.
pub fn Puzzle.line(self) -> Text {
  sketches = @answers.map(answer => sketch_of(answer.laid))
  "{@id()}: {sketches.join(" ")}"
}

pub fn Puzzle.from_line(line: Str) -> Puzzle? {
  (drawings, some(sketches)) = line.cut(':') else return none
  pieces = drawings.words().list().map(drawing => centered(drawn(drawing)))
  var answers = List<Answer>()
  for sketch in sketches.words() { answers.push(try answer_from(sketched(sketch), pieces)) }

  Puzzle.of(pieces, answers)
}

fn answer_from(laid: [List<Cell>], pieces: [List<Cell>]) -> Answer? {
  if laid.is_empty() or laid.size != pieces.size { return none }
  var poses = List<Pose>()
  for index, piece in pieces { poses.push(try pose_onto(piece, laid[index])) }

  Answer.of(pieces, poses)
}
