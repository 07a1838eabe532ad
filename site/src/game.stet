// The puzzle that's open, and everything that the player can do to it.
import extra/undo { History }
import ./deal
import ./grid { Cell }
import ./layout { Layout }
import ./point { Point }
import ./pose { Facing }
import ./progress
import ./verdict { judge, merged }

// An answer that has just been made, as it lies on the board.
pub data Hatchling { shape: List<Cell>, is_new: Bool }

pub var number = progress.last_open()
pub var layout = progress.layout_of(progress.last_open())
pub var history = History<Layout>.new()
pub var shows_mirror = false
pub var hatchling: Hatchling? = none

pub live puzzle = progress.puzzles[@number]
pub live found = progress.found[@number]
pub live verdict = judge(@layout.laid())

pub fn open(chosen: Int) {
  if chosen == @number { return }
  @number = chosen
  @layout = progress.layout_of(chosen)
  @history.clear()
  settle()
}

pub fn put_down(index: Int, facing: Facing, point: Point) {
  var next = @layout
  next.put_down(index, facing, point)
  move_to(next)
}

pub fn slide(index: Int, step: Cell) {
  var next = @layout
  next.slide(index, step)
  move_to(next)
}

pub fn scatter() { move_to(deal.scattered(@puzzle)) }

pub fn undo() {
  if @history.undo(edit @layout) { settle() }
}

pub fn redo() {
  if @history.redo(edit @layout) { settle() }
}

pub fn toggle_mirror() { @shows_mirror = not @shows_mirror }

pub fn dismiss_moth() { @hatchling = none }

fn move_to(take next: Layout) {
  if next == @layout { return }
  @history.record(@layout)
  @layout = next
  settle()
  if @verdict is :twins(_) {
    shape = merged(@layout.laid())
    is_new = progress.record(@puzzle, shape)
    @hatchling = Hatchling { shape, is_new }
  }
}

// This follows every change of layout.
fn settle() {
  dismiss_moth()
  progress.keep_layout(@number, @layout)
}
