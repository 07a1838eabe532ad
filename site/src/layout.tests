import ./grid { steps }
import ./sketch { drawn }

// Two dominoes lie flat in row 5, at columns 2 and 3 and at columns 5 and 6.
fn dominoes() -> Layout {
  poses = [2, 5].map(x => Pose { facing: Facing {}, at: Cell { x, y: 5 } })
  Layout([drawn("##"), drawn("##")], poses)
}

test "a piece snaps to the nearest squares" {
  var layout = dominoes()
  layout.put_down(0, Facing {}, Point { x: 8.6, y: 1.4 })
  expect layout.pieces[0].cells == [Cell { x: 9, y: 1 }, Cell { x: 10, y: 1 }]
}

test "a piece that's dropped on another lands beside it" {
  expect dominoes().landing(0, Facing {}, Point { x: 5.0, y: 5.2 }).pose.at == Cell { x: 5, y: 6 }
}

test "a piece that's dropped off the board lands at its edge" {
  expect dominoes().landing(0, Facing {}, Point { x: 40.0, y: -3.0 }).pose.at
    == Cell { x: 12, y: 0 }
}

test "a sliding piece hops over another, and stops at the edge" {
  var layout = dominoes()
  var columns = List<Int>()
  for _ in 0..8 {
    layout.slide(0, steps[0])
    columns.push(layout.pieces[0].pose.at.x)
  }

  expect columns == [3, 7, 8, 9, 10, 11, 12, 12]
}
