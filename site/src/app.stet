import icons { Icon }
import widgets/shortcuts
import ./board { Board }
import ./cabinet { Cabinet }
import ./commands
import ./finds { Finds }
import ./game
import ./hatching { Hatching }
import ./picker { Picker }
import ./progress
import ./status { Status }
import ./tools { Tools }

view Page() {
  var keys = shortcuts.Listener()
  var shows_cabinet = false

  <main
    class="dark"
    on.keydown={
      if @keys.press(event, commands.available) is some(command) { commands.run(command) }
    }
  >
    <header>
      <h1>"Make Both Sides " <em>"Twins"</em></h1>
      <p>
        "Join all the pieces into one shape whose halves mirror each other. There’s no outline to fill."
      </p>
    </header>
    <Picker/>
    <div class="table">
      <div inert={game.hatchling is not none}><Board key={game.number}/></div>
      if game.hatchling is some(hatchling) {
        <Hatching key={hatchling.shape} hatchling={hatchling}/>
      }
    </div>
    <Status/>
    <Tools/>
    <Finds/>
    <footer>
      <button on.click={@shows_cabinet = true}>
        <Icon name={icons.layout_grid}/>
        "Cabinet"
        <small>"{progress.found_count}/{progress.answer_count}"</small>
      </button>
    </footer>
    if @shows_cabinet { <Cabinet on.close={@shows_cabinet = false}/> }
  </main>
}
