// The puzzle that's open, and everything that the player can do to it.
import storage
import extra/undo { History }
import ./catalog
import ./deal
import ./grid { Cell }
import ./layout { Layout }
import ./notebook { Notebook }
import ./point { Point }
import ./pose { Facing }
import ./puzzle { Puzzle }
import ./verdict { judge, merged }

// An answer that has just been made, as it lies on the board.
pub data Hatchling { shape: List<Cell>, is_new: Bool }

pub var number = 0
pub live puzzle = catalog.puzzles[@number]
pub var layout = deal.scattered(catalog.puzzles[0])
pub var history = History<Layout>.new()
pub var shows_mirror = false
pub var hatchling: Hatchling? = none
pub live verdict = judge(@layout.laid())

live notebook = storage.slot("notebook", Notebook {})
pub live found = @notebook.value.discoveries(@puzzle)

pub fn toggle_mirror() { @shows_mirror = not @shows_mirror }

pub fn put_down(index: Int, facing: Facing, point: Point) {
  var next = @layout
  next.put_down(index, facing, point)
  move_to(next)
}

pub fn slide(index: Int, step: Cell) {
  var next = @layout
  next.slide(index, step)
  move_to(next)
}

pub fn scatter() { move_to(deal.scattered(@puzzle)) }

pub fn undo() {
  dismiss_moth()
  @history.undo(edit @layout)
}

pub fn redo() {
  dismiss_moth()
  @history.redo(edit @layout)
}

pub fn dismiss_moth() { @hatchling = none }

fn move_to(take next: Layout) {
  if next == @layout { return }
  dismiss_moth()
  @history.record(@layout)
  @layout = next
  if @verdict is :twins(_) { discover(@puzzle, merged(@layout.laid())) }
}

fn discover(solved: Puzzle, shape: [Cell]) {
  is_new = @notebook.change(it => it.record(solved, shape))
  @hatchling = Hatchling { shape, is_new }
}
