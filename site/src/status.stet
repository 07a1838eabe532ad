// Says in words how the attempt stands.
import ./game
import ./hand
import ./joins { largest_group }

pub view Status() {
  <p class="standing" role="status">
    <span>{standing()}</span>
    if hand.hint is some(hint) { <span class="count">{shortfall(hint.unpaired.size)}</span> }
  </p>
}

fn standing() -> Text {
  joined = largest_group(game.layout.laid()).size
  match game.verdict {
    :twins(_) => "Both sides are twins!"
    :lopsided => "All joined, but the sides don’t match yet."
    :apart if game.nudged == joined => "These {joined} pieces belong together, just like this."
    :apart if joined > 1 => "{joined} of {game.layout.pieces.size} pieces are joined along an edge."
    :apart if hand.is_line_selected => "Drag the line, or tap it to turn it."
    :apart if hand.selected is not none => "Tap the piece again to turn it, or press Flip."
    :apart => "Drag the pieces together, edge to edge."
  }
}

fn shortfall(unpaired: Int) -> Text {
  match unpaired {
    0 => "Every square has a twin."
    1 => "Just 1 shaded square lacks a twin."
    else => "{unpaired} shaded squares lack a twin."
  }
}
