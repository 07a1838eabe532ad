// The board is a stack of drawings, so that a piece can come to the top without losing the focus.
import ./game
import ./grid { board_size }
import ./layer { Layer }
import ./layout { Piece }
import ./tile { Tile, Tint }

pub view Board() {
  <div class="board" role="group" aria-label="Board">
    <Layer aria-hidden="true"><path class="grid" d={grid_lines()}/></Layer>
    for index, piece in game.layout.pieces key index { <PieceOnBoard index={index} piece={piece}/> }
  </div>
}

view PieceOnBoard(index: Int, piece: Piece) {
  <Layer class="piece"><Tile cells={piece.cells} tint={Tint.all[index]}/></Layer>
}

fn grid_lines() -> Text {
  var path = ""
  for line in 0..board_size - 1 {
    path.add("M{line}.5,-0.5v{board_size}M-0.5,{line}.5h{board_size}")
  }

  path
}
