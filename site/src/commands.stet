// What the buttons and the keys do.
import widgets/shortcuts
import ./game
import ./grid { Cell, steps }
import ./hand
import ./progress

pub table Command | label: Str      | keys: Str {
  turn_right      | "Turn right"    | "r"
  turn_left       | "Turn left"     | "e"
  flip            | "Flip"          | "f"
  move_left       | "Move left"     | "left"
  move_right      | "Move right"    | "right"
  move_up         | "Move up"       | "up"
  move_down       | "Move down"     | "down"
  mirror          | "Mirror line"   | "m"
  pin             | "Pin line"      | "p"
  ask             | "Am I warm?"    | "w"
  nudge           | "Nudge me"      | "n"
  undo            | "Undo"          | "mod+z"
  redo            | "Redo"          | "mod+shift+z"
  scatter         | "Scatter"       | "s"
  start_over      | "Start over"    | "o"
  cancel          | "Cancel a drag" | "escape"
}

// Until something is selected, the arrow keys are left to scroll the page.
pub live available = Command.all.filter(command => can_run(command)).map(shortcut)

pub fn shortcut(command: Command) -> shortcuts.Command<Command> {
  shortcuts.Command { id: command, label: command.label, keys: command.keys }
}

pub fn can_run(command: Command) -> Bool {
  match command {
    :undo => game.timeline.can_go(:undo)
    :redo => game.timeline.can_go(:redo)
    :ask => game.can_ask
    :nudge => not progress.is_finished(game.number)
    :start_over => hand.selected is not none or not game.is_as_at_first
    :mirror | :pin | :scatter | :cancel => true
    :flip => hand.selected is not none and game.hatchling is none
    else => (hand.selected is not none or hand.is_line_selected) and game.hatchling is none
  }
}

pub fn run(command: Command) {
  // Only these make sense with a piece in the air.
  if command is not (:turn_right | :turn_left | :flip | :mirror) { hand.let_go() }
  match command {
    :turn_right => hand.turn(1)
    :turn_left => hand.turn(-1)
    :flip => hand.flip()
    :move_right => hand.slide(steps[0])
    :move_down => hand.slide(steps[1])
    :move_left => hand.slide(steps[2])
    :move_up => hand.slide(steps[3])
    :mirror => {
      hand.let_go_of_line()
      game.toggle_mirror()
    }
    :pin => {
      game.toggle_pin()
      if game.pin is not none {
        hand.select(:line)
        Window.focus("pinned-line")
      }
    }
    :ask => game.ask()
    :nudge => game.give_nudge()
    :undo => game.retrace(:undo)
    :redo => game.retrace(:redo)
    :scatter => game.scatter()
    :start_over => {
      deselect()
      game.start_over()
    }
    :cancel => game.dismiss_moth()
  }
}

// A piece that kept the focus would be selected again on coming back to the window.
fn deselect() {
  hand.select(none)
  Window.focus("board")
}

pub fn open(number: Int) {
  hand.let_go()
  hand.select(none)
  game.open(number)
}

pub fn rebuild(shape: [Cell]) {
  hand.let_go()
  game.rebuild(shape)
}

// This is here, and not in game.stet, because the hand has to be empty before the board changes.
task catch_up {
  run while game.is_stale

  hand.let_go()
  game.load(game.number)
}

task follow_restart_elsewhere {
  run while game.was_restarted_elsewhere

  hand.let_go()
  deselect()
  game.tidy_after_restart()
}
