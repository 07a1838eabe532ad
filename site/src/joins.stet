// Which pieces hold together. A piece is the list of its squares, and a group is a list of indexes.
import ./grid { Cell, are_neighbors }
import ./pose { Pose, lays }

spec fn touch(a: [Cell], b: [Cell]) -> Bool {
  any p in a {
    any q in b { are_neighbors(p, q) }
  }
}

// Each piece after the first lies along an edge of an earlier one.
pub spec fn holds_together(group: [Int], pieces: [List<Cell>]) -> Bool {
  (every index in group { 0 <= index < pieces.size }) and every later in 1..group.size {
    any earlier in 0..later { touch(pieces[group[earlier]], pieces[group[later]]) }
  }
}

// No other piece lies along an edge of the group.
pub spec fn stands_apart(group: [Int], pieces: [List<Cell>]) -> Bool {
  every inside in 0..pieces.size {
    every outside in 0..pieces.size {
      if group.has(inside) and not group.has(outside) { not touch(pieces[inside], pieces[outside]) }
    }
  }
}

pub spec fn is_whole(group: [Int], pieces: [List<Cell>]) -> Bool {
  every index in 0..pieces.size { group.has(index) }
}

pub spec fn is_joined(pieces: [List<Cell>]) -> Bool {
  any group: List<Int> { holds_together(group, pieces) and is_whole(group, pieces) }
}

// Some pieces that are joined, each listed once, with none left out that's joined to them.
pub spec fn is_group(group: [Int], pieces: [List<Cell>]) -> Bool {
  group.all_distinct(index => index)
    and holds_together(group, pieces)
    and stands_apart(group, pieces)
}

// No group has more pieces, and none that has as many has an earlier piece.
pub spec fn is_largest_group(group: [Int], pieces: [List<Cell>]) -> Bool {
  is_group(group, pieces) and every other: List<Int> {
    if is_group(other, pieces) {
      other.size <= group.size
        and every index in other { other.size < group.size or group[0] <= index }
    }
  }
}

// Pieces that hold together are all inside a group that stands apart, or else all outside it.
proof fn stays_on_one_side(joined: [Int], group: [Int], pieces: [List<Cell>]) {
  require holds_together(joined, pieces), stands_apart(group, pieces)
  claim every index in joined { group.has(index) == group.has(joined[0]) }

  if joined.size > 1 { stays_on_one_side(joined[..joined.size - 1], group, pieces) }
}

// If something is the same all over each piece, and on both sides of each seam, it's the same all
// over the whole.
pub proof fn joined_is_uniform(pieces: [List<Cell>], side: fn(Cell) -> Bool) {
  spec whole = pieces.flat_map(piece => piece)

  require is_joined(pieces)
  require every piece in pieces {
    every a in piece {
      every b in piece { side(a) == side(b) }
    }
  }

  require every a in whole {
    every b in whole {
      if are_neighbors(a, b) { side(a) == side(b) }
    }
  }

  claim every a in whole {
    every b in whole { side(a) == side(b) }
  }

  group = range_list(0, pieces.size).filter(i => any cell in pieces[i] { side(cell) })
  prove every i, piece in pieces {
    every cell in piece { whole.has(cell) and side(cell) == group.has(i) }
  }

  prove stands_apart(group, pieces)
  prove every joined: List<Int> {
    if holds_together(joined, pieces) and is_whole(joined, pieces) {
      every i in 0..pieces.size { group.has(i) == group.has(0) }
    }
  } by {
    stays_on_one_side(joined, group, pieces)
    prove pieces.is_empty() or joined.has(0)
  }
}

// Joined pieces stay joined when they're all moved in the same way.
pub proof fn stays_joined(pose: Pose, pieces: [List<Cell>], moved: [List<Cell>]) {
  require is_joined(pieces), moved.size == pieces.size
  require every i in 0..pieces.size { lays(pose, pieces[i], moved[i]) }
  claim is_joined(moved)

  prove every i in 0..pieces.size {
    every j in 0..pieces.size {
      if touch(pieces[i], pieces[j]) { touch(moved[i], moved[j]) }
    }
  }
}

// A piece, and all that are joined to it, directly or through others.
pub fn group_of(first: Int, pieces: [List<Cell>]) -> List<Int> {
  require 0 <= first < pieces.size
  claim result.first() == first and is_group(result, pieces)

  var group: List<Int> = [first]
  loop {
    invariant group.all_distinct(index => index) and holds_together(group, pieces)
    decreases pieces.size - group.size

    next = neighbor_of(group, pieces) else return group
    group.push(next)
    proof pigeonhole_in_range(group, index => index, 0, pieces.size)
  }
}

pub fn are_joined(pieces: [List<Cell>]) -> Bool {
  require pieces.size > 0
  claim result == is_joined(pieces)
  claim result or any group: List<Int> {
    group.has(0) and stands_apart(group, pieces) and not is_whole(group, pieces)
  }

  joined = group_of(0, pieces)
  prove every other: List<Int> {
    if holds_together(other, pieces) and is_whole(other, pieces) { is_whole(joined, pieces) }
  } by {
    stays_on_one_side(other, joined, pieces)
  }

  for index in 0..pieces.size {
    if not joined.has(index) { return false }
  }

  true
}

pub fn largest_group(pieces: [List<Cell>]) -> List<Int> {
  claim is_largest_group(result, pieces)

  var largest = List<Int>()
  for first in 0..pieces.size {
    invariant is_group(largest, pieces) and (largest.is_empty() or largest[0] < first)
    invariant every other: List<Int> {
      every index in other {
        if is_group(other, pieces) and index < first {
          other.size < largest.size or (other.size == largest.size and largest[0] <= index)
        }
      }
    }

    group = group_of(first, pieces)
    prove every other: List<Int> {
      if is_group(other, pieces) and other.has(first) { other.size <= group.size }
    } by {
      stays_on_one_side(other, group, pieces)
      pigeonhole(other, index => index, group)
    }

    if group.size > largest.size { largest = group }
  }

  largest
}

fn neighbor_of(group: [Int], pieces: [List<Cell>]) -> Int? {
  require group.all(index => 0 <= index < pieces.size)
  claim if result is none { stands_apart(group, pieces) }
  claim if result is some(next) {
    0 <= next < pieces.size
      and not group.has(next)
      and any at in 0..group.size { touch(pieces[group[at]], pieces[next]) }
  }

  for next in 0..pieces.size {
    if group.has(next) { continue }
    if group.any(index => share_edge(pieces[index], pieces[next])) { return next }
  }

  none
}

pub fn share_edge(a: [Cell], b: [Cell]) -> Bool {
  claim result == touch(a, b)

  a.any(cell => b.any(other => cell.shares_edge(other)))
}
