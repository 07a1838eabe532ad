// The moment of discovery: the seams melt, and the shape stands up on its mirror line as a moth.
import ./commands
import ./game { Hatchling }
import ./layer { Layer }
import ./moth { Moth }
import ./moth_view { MothArt }
import ./progress
import ./star { Star }

pub view Hatching(hatchling: Hatchling) {
  live moth = Moth(hatchling.shape)
  live left = game.puzzle.answers.size - game.found.shapes.size

  <section class="hatching" aria-label="Your moth">
    <div class="stage">
      <Layer aria-hidden="true">
        <g
          class="rising"
          style.--x="{@moth.middle.x}px"
          style.--y="{@moth.middle.y}px"
          style.--angle="{-@moth.angle}deg"
          style.--scale={min(7.0 / @moth.span, 1.45)}
        >
          <path class="axis" d="M0,{-@moth.span / 2.0 - 1.2}V{@moth.span / 2.0 + 0.3}"/>
          <MothArt shape={hatchling.shape}/>
        </g>
      </Layer>
    </div>
    <div class="caption">
      <h2>
        {@moth.name}
        if game.card.has_star(hatchling.shape) { <Star/> }
      </h2>
      <p>{news(hatchling.is_new, @left)}</p>
      <div class="choices">
        <button class.primary={@left > 0} autofocus on.click={game.dismiss_moth()}>
          if @left > 0 { "Keep looking" } else { "See the pieces" }
        </button>
        if progress.next_unfinished(game.number) is some(next) {
          <button class.primary={@left == 0} on.click={commands.open(next)}>"Next puzzle"</button>
        }
      </div>
    </div>
  </section>
}

fn news(is_new: Bool, left: Int) -> Text {
  if not is_new {
    return "You have this one. Turned or mirrored, it counts once."
  }

  if left == 0 { return "A new discovery, and these pieces hide no more." }
  "A new discovery! These pieces hide {left} more."
}
