import icons { Icon }
import ./commands
import ./game
import ./progress

pub view Picker() {
  <nav aria-label="Puzzles">
    <Step by={-1} aria-label="Earlier puzzle"><Icon name={icons.chevron_left}/></Step>
    <hgroup>
      <h2>{progress.name_of(game.number)}</h2>
      <p>"Puzzle {game.number + 1} of {progress.puzzles.size}"</p>
    </hgroup>
    <Step by={1} aria-label="Later puzzle"><Icon name={icons.chevron_right}/></Step>
  </nav>
}

view Step(by: Int, children: view(), ...button) {
  <button
    class="icon"
    disabled={not (0 <= game.number + by < progress.puzzles.size)}
    on.click={commands.open(game.number + by)}
    ...
  >
    children()
  </button>
}
