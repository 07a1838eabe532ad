// Builds every answer that has a given mirror line, with the first piece held still. Any square
// that lacks a twin marks a spot that one of the other pieces has to cover, which leaves few
// choices.
import ./answer { Answer, are_posed, is_listed }
import ./grid { Cell, are_neighbors, border, origin }
import ./joins { joined_is_uniform }
import ./mirror { Mirror, are_twins, has_twin, is_symmetric_about, twinless_count, twins_need_room }
import ./patch { Patch, is_shifted, would_miss }
import ./polyomino { is_polyomino }
import ./pose { Pose, carries, facings, is_same_shape, lays, unmoved }

part proofs/builder

pub type Builder {
  pub readonly pieces: List<List<Cell>>,
  // For each piece, its squares in each of `facings`.
  faced: Frozen<List<List<List<Cell>>>>,
  // These are none for the pieces that aren't yet placed.
  pub readonly poses: List<Pose?>,
  placed: Patch,
  squares_left: Int,
  pub readonly answers: List<Answer> = [],
}
  claim every piece in @pieces { is_polyomino(piece) }
  claim are_faced(@pieces, @faced)
  claim @poses.size == @pieces.size and @poses.first() == some(some(unmoved))
  claim are_placed(@pieces, @poses, @placed.cells)
  claim @squares_left == loose_area(@pieces, @poses)
  claim every answer in @answers { answer.shape.has(@pieces[0][0]) }

// Placing the other pieces could make this answer, with this line as its mirror.
pub spec fn leads_to(target: Answer, mirror: Mirror, pieces: [List<Cell>], poses: [Pose?]) -> Bool {
  are_posed(pieces, target.poses, target.laid)
    and is_symmetric_about(mirror, target.shape)
    and poses.size == pieces.size
    and every i in 0..poses.size { poses[i] is none or poses[i] == target.poses[i] }
}

// The answer could be built from here, and hasn't been found.
pub spec fn Builder.misses(self, target: Answer, mirror: Mirror) -> Bool {
  leads_to(target, mirror, @pieces, @poses) and not is_listed(target.shape, @answers)
}

// Nothing has changed, except that there may be more answers.
pub spec fn Builder.only_adds_to(self, earlier: Builder) -> Bool {
  @pieces == earlier.pieces
    and @faced == earlier.faced
    and @poses == earlier.poses
    and @placed.cells == earlier.placed.cells
    and earlier.answers.is_prefix_of(@answers)
}

pub fn Builder.new(pieces: [List<Cell>]) -> Builder {
  proved require every piece in pieces { is_polyomino(piece) }
  claim result.pieces == pieces and every i in 1..pieces.size { result.poses[i] is none }

  first = pieces[0]
  area = pieces.sum(piece => piece.size)

  // The line passes within `area` of the first piece. The pieces, laid end to end, get no more than
  // `area` farther from that point, and a reflection gets no farther at all.
  var placed = Patch(first[0], 3 * area)
  placed.add(first, origin)
  var poses: List<Pose?> = List.filled_by(pieces.size, _ => none)
  poses[0] = unmoved

  proof all_but_first_are_loose(pieces, poses)
  faced = Frozen.of(pieces.map(piece => in_each_facing(piece)))
  Builder { pieces, faced, poses, placed, squares_left: area - first.size }
}

fn in_each_facing(piece: [Cell]) -> List<List<Cell>> {
  claim has_each_facing(piece, result)

  facings.map(facing => Pose { facing, at: origin }.lay(piece))
}

pub fn Builder.complete(edit self, mirror: Mirror) {
  claim @only_adds_to(old self)
  claim every target: Answer { not @misses(target, mirror) }

  (gaps, first_gap) = @placed.missing_twins(mirror, @squares_left)
  proof gaps_fit(self, mirror)
  if gaps > @squares_left { return }
  if @squares_left == 0 {
    @record()
  } else if first_gap is some(gap) {
    proof gap_is_covered(self, mirror, gap)
    @cover(gap, mirror)
  } else {
    @cover_border(mirror)
  }
}

// What's placed is symmetric already, so all that's known is that another piece touches it.
fn Builder.cover_border(edit self, mirror: Mirror) {
  proved require @squares_left != 0
  claim @only_adds_to(old self)
  claim every target: Answer { not @misses(target, mirror) }

  spots = border(@placed.cells)
  proof some_neighbor_is_covered(self, mirror)
  for done, spot in spots {
    invariant every target: Answer {
      if @misses(target, mirror) {
        every i in 0..done { not target.shape.has(spots[i]) }
      }
    }

    @cover(spot, mirror)
  }
}

// Tries every way for a piece that's left to cover this spot.
fn Builder.cover(edit self, spot: Cell, mirror: Mirror) {
  proved require not @placed.cells.has(spot)
  claim @only_adds_to(old self)
  claim every target: Answer {
    if @misses(target, mirror) { not target.shape.has(spot) }
  }

  for index in 0..@pieces.size {
    invariant @only_adds_to(old self)
    invariant every target: Answer {
      if @misses(target, mirror) {
        every i in 0..index { not target.laid[i].has(spot) }
      }
    }

    if @poses[index] is none { @cover_with(index, spot, mirror) }
  }
}

fn Builder.cover_with(edit self, index: Int, spot: Cell, mirror: Mirror) {
  proved require 0 <= index < @poses.size and @poses[index] is none
  claim @only_adds_to(old self)
  claim every target: Answer {
    if @misses(target, mirror) { not target.laid[index].has(spot) }
  }

  faced = copy @faced
  for way, cells in faced[index] {
    invariant @only_adds_to(old self)

    for square, cell in cells {
      invariant @has_tried(index, spot, mirror, way, square)

      pose = Pose { facing: facings[way], at: spot.minus(cell) }
      proof only_this_pose(self, mirror, index, square, pose, spot)
      proof answers_have_room(self, mirror, index, cells, pose)
      if @placed.has_room(cells, pose.at) { @try_piece(index, cells, pose, mirror) }
    }
  }
}

fn Builder.try_piece(edit self, index: Int, cells: [Cell], pose: Pose, mirror: Mirror) {
  proved require 0 <= index < @poses.size and @poses[index] is none
  proved require lays(Pose { ..pose, at: origin }, @pieces[index], cells)
  proved require would_miss(cells, pose.at, @placed.cells)
  claim @only_adds_to(old self)
  claim every target: Answer {
    if @misses(target, mirror) { target.poses[index] != pose }
  }

  @placed.add(cells, pose.at)
  proof one_more_placed(@pieces, @poses, old @placed.cells, index, pose, @placed.cells)
  @poses[index] = pose
  @squares_left -= cells.size
  @complete(mirror)
  @squares_left += cells.size
  @poses[index] = none
  @placed.remove_last(cells.size)
}

fn Builder.record(edit self) {
  proved require @squares_left == 0
  claim @only_adds_to(old self)
  claim every target: Answer {
    every mirror: Mirror { not @misses(target, mirror) }
  }

  poses = @poses.map(pose => pose else panic("with no squares left, every piece is placed"))
  answer = Answer.of(@pieces, poses) else return
  prove answer.laid[0][0] == @pieces[0][0]
  if not @answers.any(known => is_same_shape(known.shape, answer.shape)) { @answers.push(answer) }
}
