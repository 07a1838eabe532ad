// Says in words how the attempt stands.
import ./game
import ./hand
import ./joins { largest_group }
import ./nudge { Nudge }
import ./tile { Tint }

pub view Status() {
  <p class="standing" role="status">
    if hand.reply is some(reply) {
      <span class="sr-only">"About {names_of(reply.group)}."</span>
      <span class="reply">
        if game.is_reply_in_doubt { "Checking these pieces…" } else { {reply.warmth.sentence} }
      </span>
    } else {
      <span>{standing()}</span>
    }
    if hand.shading is some(shading) {
      <span class="count">{shortfall(shading.unpaired.size)}</span>
    }
    if game.latest_nudge is some(nudge) { <span class="nudge">{step_reached(nudge)}</span> }
  </p>
}

fn names_of(group: [Int]) -> Text {
  group.sorted().map(index => Tint.all[index].title).join(" and ")
}

fn standing() -> Text {
  joined = largest_group(game.layout.laid()).size
  match game.verdict {
    :twins(_) => "Both sides are twins!"
    :lopsided => "All joined, but the sides don’t match yet."
    :apart if what_is_set_out(joined) is some(sentence) => sentence
    :apart if joined > 1 => "{joined} of {game.layout.pieces.size} pieces are joined along an edge."
    :apart if hand.is_line_selected => "Drag the line, or tap it to turn it."
    :apart if hand.selected is not none => "Tap the piece again to turn it, or press Flip."
    :apart => "Drag the pieces together, edge to edge."
  }
}

// This is said only while it's true of the board.
fn what_is_set_out(joined: Int) -> Text? {
  nudge = try game.latest_nudge
  shown = nudge.start.shown
  if shown.size != joined or not nudge.start.is_intact(game.layout) { return none }
  if joined > 1 {
    return "These {joined} pieces belong together, just like this."
  }

  if game.pin != nudge.line { return none }
  "The line runs just like this for {Tint.all[shown[0]].title}."
}

fn step_reached(nudge: Nudge) -> Text {
  slant = if nudge.is_diagonal() { "diagonal" } else { "straight" }
  "Step {nudge.step} of {game.puzzle.pieces.size}: a hidden answer’s line is {slant}."
}

fn shortfall(unpaired: Int) -> Text {
  match unpaired {
    0 => "Every square has a twin."
    1 => "Just 1 shaded square lacks a twin."
    else => "{unpaired} shaded squares lack a twin."
  }
}
