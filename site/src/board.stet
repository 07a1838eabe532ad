// The board is a stack of drawings, so that a piece can come to the top without losing the focus.
import ./game
import ./grid { board_size }
import ./layer { Layer }
import ./hand
import ./mirror_view { MirrorOverlay }
import ./outline { outline }
import ./piece_view { PieceOnBoard }
import ./pin_view { PinHandle }
import ./point { Point }

pub view Board() {
  <div
    id="board"
    class="board"
    class.carrying={hand.carried is not none}
    role="group"
    aria-label="Board"
    tabindex="-1"
    on.pointerdown={press(event)}
    on.pointermove={hand.drag(event.id, point_of(event))}
    on.pointerup={hand.release(event.id)}
    on.pointercancel={hand.interrupt(event.id)}
  >
    <Layer aria-hidden="true">
      <path class="grid" d={grid_lines()}/>
      if hand.carried is some(carried) {
        landing = game.layout.landing(carried.index, carried.facing, carried.at)
        <path class="landing" d={outline(landing.cells)}/>
      }
    </Layer>
    for index, piece in game.layout.pieces key index { <PieceOnBoard index={index} piece={piece}/> }
    if hand.shading is some(shading) {
      <MirrorOverlay shading={shading} is_pinned={game.pin is not none}/>
    }
    if hand.line is some(line) { <PinHandle line={line}/> }
  </div>
}

fn press(event: PointerEvent) {
  // A second pointer mustn't snatch or flip the piece that the first is holding.
  if not hand.is_free_for(event.id) { return }
  if event.button == 0 { hand.press(event.id, point_of(event)) }
  if event.button == 2 { hand.flip_at(point_of(event)) }
}

fn point_of(event: PointerEvent) -> Point {
  scale = F64(board_size) / event.width
  Point { x: event.x * scale - 0.5, y: event.y * scale - 0.5 }
}

fn grid_lines() -> Text {
  var path = ""
  for line in 0..board_size - 1 {
    path.add("M{line}.5,-0.5v{board_size}M-0.5,{line}.5h{board_size}")
  }

  path
}
