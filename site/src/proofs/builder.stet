// Why none of the builder's shortcuts loses an answer.
part of builder

spec fn has_each_facing(piece: [Cell], ways: [List<Cell>]) -> Bool {
  ways.size == facings.size and every way in 0..ways.size {
    lays(Pose { facing: facings[way], at: origin }, piece, ways[way])
  }
}

spec fn are_faced(pieces: [List<Cell>], faced: [List<List<Cell>>]) -> Bool {
  faced.size == pieces.size and every i in 0..pieces.size { has_each_facing(pieces[i], faced[i]) }
}

spec fn covers(pose: Pose?, piece: [Cell], cell: Cell) -> Bool {
  pose is some(known) and any from in piece { carries(known, from, cell) }
}

// These are just the squares of the pieces that have poses.
spec fn are_placed(pieces: [List<Cell>], poses: [Pose?], cells: [Cell]) -> Bool {
  opaque
  poses.size == pieces.size and every cell: Cell {
    cells.has(cell) == any i in 0..pieces.size { covers(poses[i], pieces[i], cell) }
  }
}

spec fn loose_area(pieces: [List<Cell>], poses: [Pose?]) -> Int {
  range_list(0, pieces.size).sum(i => if poses.get(i) == some(none) { pieces[i].size } else { 0 })
}

spec fn loose_squares(laid: [List<Cell>], poses: [Pose?]) -> [Cell] {
  claim every i, piece in laid {
    every cell in piece { poses.get(i) != some(none) or result.has(cell) }
  }

  if laid.is_empty() { return [] }
  last = laid.size - 1
  loose_squares(laid[..last], poses) + if poses.get(last) == some(none) { laid[last] } else { [] }
}

// No answer is missed in which the piece covers the spot in one of the first `ways` facings, or in
// the next facing by one of its first `squares` squares.
spec fn Builder.has_tried(
  self,
  index: Int,
  spot: Cell,
  mirror: Mirror,
  ways: Int,
  squares: Int,
) -> Bool {
  require 0 <= index < @pieces.size

  every target: Answer {
    if @misses(target, mirror) {
      every square, cell in target.laid[index] {
        way = way_of(target.poses[index])
        if cell == spot { way > ways or (way == ways and square >= squares) }
      }
    }
  }
}

spec fn way_of(pose: Pose) -> Int {
  claim 0 <= result < facings.size and facings[result] == pose.facing

  pose.facing.turns + if pose.facing.is_flipped { 4 } else { 0 }
}

proof fn loose_squares_add_up(pieces: [List<Cell>], poses: [Pose?], laid: [List<Cell>]) {
  require laid.size == pieces.size, every i in 0..laid.size { laid[i].size == pieces[i].size }
  claim loose_squares(laid, poses).size == loose_area(pieces, poses)

  if laid.is_empty() { return }
  last = laid.size - 1
  loose_squares_add_up(pieces[..last], poses, laid[..last])
}

proof fn all_but_first_are_loose(pieces: [List<Cell>], poses: [Pose?]) {
  require 0 < pieces.size <= poses.size, every i, pose in poses { (pose is none) == (i > 0) }
  claim loose_area(pieces, poses) == pieces.sum(piece => piece.size) - pieces[0].size

  if pieces.size > 1 { all_but_first_are_loose(pieces[..pieces.size - 1], poses) }
}

proof fn one_more_placed(
  pieces: [List<Cell>],
  poses: [Pose?],
  earlier: [Cell],
  index: Int,
  pose: Pose,
  cells: [Cell],
) {
  require are_placed(pieces, poses, earlier), 0 <= index < poses.size, poses[index] is none
  require earlier.is_prefix_of(cells), lays(pose, pieces[index], cells[earlier.size..])
  claim are_placed(pieces, poses.with_item_at(index, pose), cells)
  claim loose_area(pieces, poses.with_item_at(index, pose))
    == loose_area(pieces, poses) - pieces[index].size
}

// The squares that are placed are those of some of the target's pieces.
proof fn placed_in_target(builder: Builder, mirror: Mirror, target: Answer) {
  require builder.misses(target, mirror)
  claim every cell in builder.placed.cells { target.shape.has(cell) }
  claim every i, piece in target.laid {
    every cell in piece {
      builder.placed.cells.has(cell) == (builder.poses[i] is not none)
    }
  }
}

// Each missing twin takes a different square of the pieces that are left.
proof fn gaps_fit(builder: Builder, mirror: Mirror) {
  claim every target: Answer {
    if builder.misses(target, mirror) {
      twinless_count(mirror, builder.placed.cells) <= builder.squares_left
    }
  } by {
    placed_in_target(builder, mirror, target)
    loose = loose_squares(target.laid, builder.poses)
    loose_squares_add_up(builder.pieces, builder.poses, target.laid)
    prove every cell in target.shape { builder.placed.cells.has(cell) or loose.has(cell) }
    twinless_are_few(mirror, target.shape, builder.placed.cells, loose)
  }
}

proof fn twinless_are_few(mirror: Mirror, shape: [Cell], placed: [Cell], loose: [Cell]) {
  require is_symmetric_about(mirror, shape), placed.all_distinct(cell => cell)
  require every cell in placed { shape.has(cell) }
  require every cell in shape { placed.has(cell) or loose.has(cell) }
  claim twinless_count(mirror, placed) <= loose.size

  twins_need_room(mirror, placed.filter(cell => not has_twin(mirror, cell, placed)), loose)
}

proof fn gap_is_covered(builder: Builder, mirror: Mirror, gap: Cell) {
  require any cell in builder.placed.cells { are_twins(mirror, cell, gap) }
  claim every target: Answer {
    if builder.misses(target, mirror) { target.shape.has(gap) }
  } by {
    placed_in_target(builder, mirror, target)
  }
}

// An answer is joined, so one of the pieces that are left lies against those that are placed.
proof fn some_neighbor_is_covered(builder: Builder, mirror: Mirror) {
  require builder.squares_left != 0

  spec placed = builder.placed.cells
  claim every target: Answer {
    if builder.misses(target, mirror) {
      any spot in target.shape {
        not placed.has(spot) and any cell in placed { are_neighbors(cell, spot) }
      }
    }
  } by {
    placed_in_target(builder, mirror, target)
    loose = builder.poses.find_where(pose => pose is none) else 0
    prove builder.poses[loose] is none
    prove placed.has(target.laid[0][0]) and not placed.has(target.laid[loose][0])
    joined_is_uniform(target.laid, cell => placed.has(cell))
  }
}

proof fn only_this_pose(
  builder: Builder,
  mirror: Mirror,
  index: Int,
  square: Int,
  pose: Pose,
  spot: Cell,
) {
  require 0 <= index < builder.pieces.size, 0 <= square < builder.pieces[index].size
  require carries(pose, builder.pieces[index][square], spot)
  claim every target: Answer {
    if builder.misses(target, mirror)
        and target.laid[index][square] == spot
        and way_of(target.poses[index]) == way_of(pose) {
      target.poses[index] == pose
    }
  }
}

proof fn answers_have_room(
  builder: Builder,
  mirror: Mirror,
  index: Int,
  cells: [Cell],
  pose: Pose,
) {
  require 0 <= index < builder.poses.size, builder.poses[index] is none
  require lays(Pose { ..pose, at: origin }, builder.pieces[index], cells)
  claim every target: Answer {
    if builder.misses(target, mirror) and target.poses[index] == pose {
      would_miss(cells, pose.at, builder.placed.cells)
    }
  } by {
    placed_in_target(builder, mirror, target)
  }
}
