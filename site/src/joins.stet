// Which pieces hold together. A piece is the list of its squares, and a group is a list of indexes.
import ./grid { Cell }

spec fn touch(a: [Cell], b: [Cell]) -> Bool {
  any p in a {
    any q in b { (p.x - q.x).abs() + (p.y - q.y).abs() == 1 }
  }
}

// Each piece after the first lies along an edge of an earlier one.
pub spec fn holds_together(group: [Int], pieces: [List<Cell>]) -> Bool {
  (every index in group { 0 <= index < pieces.size }) and every later in 1..group.size {
    any earlier in 0..later { touch(pieces[group[earlier]], pieces[group[later]]) }
  }
}

// No other piece lies along an edge of the group.
pub spec fn stands_apart(group: [Int], pieces: [List<Cell>]) -> Bool {
  every inside in 0..pieces.size {
    every outside in 0..pieces.size {
      if group.has(inside) and not group.has(outside) { not touch(pieces[inside], pieces[outside]) }
    }
  }
}

// A piece, and all that are joined to it, directly or through others.
pub fn group_of(first: Int, pieces: [List<Cell>]) -> List<Int> {
  require 0 <= first < pieces.size
  claim result.has(first) and holds_together(result, pieces) and stands_apart(result, pieces)

  var group: List<Int> = [first]
  loop {
    next = neighbor_of(group, pieces) else return group
    group.push(next)
  }
}

// The group with the most pieces. Of two that tie, it's the one with the earlier piece.
pub fn largest_group(pieces: [List<Cell>]) -> List<Int> {
  var largest = List<Int>()
  for first in 0..pieces.size {
    group = group_of(first, pieces)
    if group.size > largest.size { largest = group }
  }

  largest
}

fn neighbor_of(group: [Int], pieces: [List<Cell>]) -> Int? {
  require group.all(index => 0 <= index < pieces.size)
  claim if result is none { stands_apart(group, pieces) }
  claim if result is some(next) {
    0 <= next < pieces.size and any at in 0..group.size { touch(pieces[group[at]], pieces[next]) }
  }

  for next in 0..pieces.size {
    if group.has(next) { continue }
    if group.any(index => share_edge(pieces[index], pieces[next])) { return next }
  }

  none
}

pub fn share_edge(a: [Cell], b: [Cell]) -> Bool {
  claim result == touch(a, b)

  a.any(cell => b.any(other => cell.shares_edge(other)))
}
