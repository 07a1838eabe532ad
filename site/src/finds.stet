// A frame for each of the puzzle's answers. An empty one gives nothing away.
import ./game
import ./grid { bounds }
import ./outline { outline }

pub view Finds() {
  live total = game.puzzle.answers.size

  <section class="finds" aria-label="Discoveries">
    <h3>"{game.found.shapes.size} of {@total.with_noun("answer", "answers")} found"</h3>
    <ul>
      for slot in 0..@total {
        <li>
          if game.found.shapes.get(slot) is some(shape) {
            box = bounds(shape)
            <svg
              class="frame"
              viewBox="-1 -1 {box.width + 1} {box.height + 1}"
              role="img"
              aria-label="Found"
            >
              <path d={outline(shape)} fill="currentColor"/>
            </svg>
          } else {
            <div class="frame unknown" role="img" aria-label="Not found yet">"?"</div>
          }
        </li>
      }
    </ul>
  </section>
}
