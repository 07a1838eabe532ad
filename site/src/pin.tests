import ./grid { board_squares, steps }
import ./layout { is_on_board }

fn every_pin() -> List<Pin> {
  offsets = List.filled_by(81, i => i - 40)
  Slant.all.flat_map(slant => offsets.filter_map(offset => Pin.of(Mirror { slant, offset })))
}

test "a line can be pinned just when some square of the board has a twin on it" {
  for slant in Slant.all {
    for offset in -40..=40 {
      line = Mirror { slant, offset }
      expect crosses_board(line) == board_squares.any(cell => is_on_board(line.twin(cell)))
    }
  }
}

test "arrows and turns lead from one line to all the others" {
  var reached: List<Pin> = [every_pin()[0]], done = 0
  while reached.get(done) is some(line) {
    turn = nearest_line(turned(line.slant, 1), foot_on(line, board_middle))
    for next in steps.map(step => slid(line, step)) + [turn] {
      if not reached.has(next) { reached.push(next) }
    }

    done += 1
  }

  expect reached.size == 4 * 27
}

test "a line's heads lie on it, at the board's rim" {
  for line in every_pin() {
    for head in heads(line) {
      from_middle = head.minus(board_middle)
      expect foot_on(line, head).minus(head).length() < 0.001
      expect (max(from_middle.x.abs(), from_middle.y.abs()) - 6.85).abs() < 0.001
      expect nearest_line(line.slant, head) == line
    }
  }
}

test in_words {
  Mirror { slant: :upright, offset: 1 }  => "Upright, between columns A and B"
  Mirror { slant: :level, offset: 26 }   => "Level, through row 14"
  Mirror { slant: :rising, offset: 15 }  => "Rising, from C14 to N3"
  Mirror { slant: :falling, offset: -2 } => "Falling, from A3 to L14"
}
