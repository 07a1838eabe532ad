// The open puzzle's position and the free line, with the steps that Undo and Redo go through.
import extra/undo { History }
import ./position { Position }

// Showing or hiding the free line is no step, so it can have changed since the step that led here.
data Stop { position: Position, shows_free_line: Bool, arrived_with_free_line: Bool }

fn Stop.new(take position: Position, shows_free_line: Bool) -> Stop {
  Stop { position, shows_free_line, arrived_with_free_line: shows_free_line }
}

pub type Timeline { here: Stop, history: History<Stop> }

pub fn Timeline.new(take position: Position, shows_free_line: Bool = false) -> Timeline {
  Timeline { here: Stop(position, shows_free_line), history: History<Stop>.new() }
}

pub fn Timeline.position(self) -> read Position { @here.position }

pub fn Timeline.shows_free_line(self) -> Bool { @here.shows_free_line }

pub fn Timeline.set_free_line(edit self, is_shown: Bool) { @here.shows_free_line = is_shown }

pub fn Timeline.step_to(edit self, take next: Position) {
  if next == @here.position { return }
  arrival = Stop(next, @here.shows_free_line)
  @history.record(replace(edit @here, arrival))
}

pub type Way = undo | redo

pub fn Timeline.can_go(self, way: Way) -> Bool {
  if way == :undo { @history.can_undo() } else { @history.can_redo() }
}

// Returns false if there's no step that way.
pub fn Timeline.go(edit self, way: Way) -> Bool {
  (had_pin, had_free_line) = (@here.position.pin is not none, @here.shows_free_line)
  has_gone = if way == :undo { @history.undo(edit @here) } else { @history.redo(edit @here) }

  // Only a step that takes the pin away has a say in the free line. Undoing a pin leaves the line
  // as it was just before that pin, and redoing a freeing leaves it as that freeing did.
  takes_pin_away = had_pin and @here.position.pin is none
  @here.shows_free_line = match way {
    :undo if takes_pin_away => @here.shows_free_line
    :redo if takes_pin_away => @here.arrived_with_free_line
    else => had_free_line
  }

  has_gone
}
