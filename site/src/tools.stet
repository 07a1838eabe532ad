import icons { Icon }
import ./commands { Command }
import ./game

pub view Tools() {
  <div class="tools" role="group" aria-label="Tools">
    <Tool command={:turn_left}><Icon name={icons.rotate_ccw}/></Tool>
    <Tool command={:turn_right}><Icon name={icons.rotate_cw}/></Tool>
    <Tool command={:flip}><Icon name={icons.flip_horizontal_2}/></Tool>
    <Tool command={:undo}><Icon name={icons.undo_2}/></Tool>
    <Tool command={:redo}><Icon name={icons.redo_2}/></Tool>
    <Tool command={:scatter}><Icon name={icons.expand}/></Tool>
    <Tool command={:start_over}><Icon name={icons.brush_cleaning}/></Tool>
    <Tool command={:mirror} aria-pressed={game.shows_mirror}>
      <Icon name={icons.square_split_horizontal}/>
    </Tool>
    <Tool command={:pin} aria-pressed={game.pin is not none}>
      <Icon name={icons.pin}/>
    </Tool>
    <Tool command={:ask} aria-describedby="cost">
      <Icon name={icons.thermometer}/>
    </Tool>
    <Tool command={:nudge} aria-describedby="cost"><Icon name={icons.lightbulb}/></Tool>
    <p id="cost">
      "Am I warm? forfeits the stars of all this puzzle’s hidden moths, and a nudge forfeits one."
    </p>
  </div>
}

view Tool(command: Command, children: view(), ...button) {
  <button disabled={not commands.can_run(command)} on.click={commands.run(command)} ...>
    children()
    {command.label}
  </button>
}
