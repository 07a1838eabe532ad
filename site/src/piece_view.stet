// A piece on the board, which glides from each pose to the next.
import ./hand { Carried }
import ./layer { Layer }
import ./layout { Piece }
import ./point { Point }
import ./tile { Tile, Tint }

pub view PieceOnBoard(index: Int, piece: Piece) {
  live carried: Carried? = if hand.carried?.index == index { hand.carried } else { none }
  live facing = @carried?.facing else piece.pose.facing
  live at = @carried?.at else Point.of(piece.pose.at)

  // This counts on past a whole turn, or else the fourth quarter turn would spin three back.
  var quarters: Int = piece.pose.facing.turns

  task follow_turns {
    restart on @facing

    @quarters += (@facing.turns - @quarters + 1).floor_mod(4) - 1
  }

  tint = Tint.all[index]
  side = if @facing.is_flipped { -1 } else { 1 }

  <div
    class="piece"
    class.selected={hand.selected == index}
    class.lifted={@carried is not none}
    class.meant={hand.reply?.group.has(index) == true}
    class.not-meant={hand.reply?.group.has(index) == false}
  >
    <Layer>
      <g
        class="handle"
        role="img"
        tabindex="0"
        aria-label="{tint.title} piece"
        aria-description={squares_in_words(piece)}
        style.transform="translate({@at.x}px, {@at.y}px)"
        on.focus={hand.select(:piece(index))}
      >
        <g class="turner" style.transform="scaleX({side}) rotate({@quarters * 90}deg)">
          <Tile cells={piece.shape} tint={tint}/>
        </g>
      </g>
    </Layer>
  </div>
}

fn squares_in_words(piece: Piece) -> Text {
  piece.squares_in_order().map(cell => cell.name()).join(" ")
}
