// The buttons that open the cabinet and the help.
import icons { Icon }
import ./cabinet { Cabinet }
import ./help { Help }
import ./progress

type Showing = nothing | cabinet | help

pub view Links() {
  var showing = Showing.nothing

  <footer>
    <button on.click={@showing = :cabinet}>
      <Icon name={icons.layout_grid}/>
      "Cabinet"
      <small>"{progress.found_count}/{progress.answer_count}"</small>
    </button>
    <button on.click={@showing = :help}><Icon name={icons.book_open}/>"How to play"</button>
  </footer>
  if @showing == :cabinet { <Cabinet on.close={@showing = :nothing}/> }
  if @showing == :help { <Help on.close={@showing = :nothing}/> }
}
