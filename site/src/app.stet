import widgets/shortcuts
import widgets/tooltips
import ./board { Board }
import ./commands
import ./finds { Finds }
import ./game
import ./hatching { Hatching }
import ./links { Links }
import ./menu
import ./picker { Picker }
import ./status { Status }
import ./teaser { Teaser }
import ./tools { Tools }

view Page() {
  var keys = shortcuts.Listener()

  <main
    class="dark"
    on.keydown={
      if @keys.press(event, commands.available) is some(command) { commands.run(command) }
    }
  >
    <header>
      <h1>"Make Both Sides " <em>"Twins"</em></h1>
      <p>
        "Join all the pieces into one shape whose halves mirror each other. There’s no outline to fill."
      </p>
      <Teaser/>
    </header>
    <Picker/>
    <div class="table">
      <div inert={game.hatchling is not none}><Board key={game.puzzle.id()}/></div>
      if game.hatchling is some(hatchling) {
        <Hatching key={hatchling.shape} hatchling={hatchling}/>
      }
    </div>
    <Status/>
    <Tools/>
    <Finds/>
    <Links/>
    <tooltips.Tooltips/>
  </main>
}
