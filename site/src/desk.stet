// The boards as they were left, in the form that's saved.
import json { Json }
import ./deal
import ./layout { Layout }
import ./mirror { Mirror }
import ./pin { Pin }
import ./pose { Pose }
import ./position { Position }
import ./puzzle { Puzzle }

// The number of the open puzzle, and by each puzzle's id, its pieces' poses and any pinned line.
pub data Desk {
  open: Int = 0,
  poses: Map<Text, List<Pose>> = Map(),
  pins: Map<Text, Mirror> = Map(),
}

Desk is Json

pub fn Desk.position_of(self, puzzle: Puzzle) -> Position {
  Position { layout: @layout_of(puzzle), pin: @pin_of(puzzle) }
}

fn Desk.pin_of(self, puzzle: Puzzle) -> Pin? { Pin.of(try @pins.get(puzzle.id())) }

fn Desk.layout_of(self, puzzle: Puzzle) -> Layout {
  if @poses.get(puzzle.id()) is some(poses) and poses.size == puzzle.pieces.size {
    return Layout(puzzle.pieces, poses)
  }

  deal.scattered(puzzle)
}

pub fn Desk.set_board(edit self, id: Str, take poses: List<Pose>, pin: Mirror?) {
  @poses[id] = poses
  if pin is some(line) { @pins[id] = line } else { _ = @pins.swap_remove(id) }
}

// Adds the boards that this tab last tried to save. One that another tab has changed since then
// stands, because that's the later move.
pub fn Desk.merged(self, last_tried: Desk, saved_then: Desk) -> Desk {
  var both = self
  if @open == saved_then.open { both.open = last_tried.open }
  for id, poses in last_tried.poses {
    if @poses.get(id) == saved_then.poses.get(id) and @pins.get(id) == saved_then.pins.get(id) {
      both.set_board(id, poses, last_tried.pins.get(id))
    }
  }

  both
}
