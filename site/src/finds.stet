// A frame for each of the puzzle's answers. An empty one gives nothing away.
import ./commands
import ./game
import ./moth { Moth }
import ./moth_view { Specimen }
import ./star { Star }

pub view Finds() {
  live total = game.puzzle.answers.size

  <section class="finds" aria-label="Discoveries">
    <h3>"{game.found.shapes.size} of {@total.with_noun("answer", "answers")} found"</h3>
    <ul>
      for slot in 0..@total {
        <li>
          if game.found.shapes.get(slot) is some(shape) {
            <button
              class="frame"
              data-tip="Put it back on the board"
              on.click={commands.rebuild(shape)}
            >
              <Specimen shape={shape} aria-hidden="true"/>
              <span class="name">{Moth(shape).name}</span>
              if game.card.has_star(shape) { <Star/> }
            </button>
          } else {
            <div class="frame unknown" role="img" aria-label="Not found yet">"?"</div>
          }
        </li>
      }
    </ul>
  </section>
}
